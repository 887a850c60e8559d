start,end,note
2026-01-08T02:00:00Z,2026-01-08T03:30:00Z,settlement
2026-01-09T22:00:00-05:00,2026-01-10T01:00:00-05:00,maintenance
