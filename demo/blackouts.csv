start,end,note
2027-01-08T02:00:00Z,2027-01-08T03:30:00Z,settlement
2027-01-09T22:00:00-05:00,2027-01-10T01:00:00-05:00,maintenance
