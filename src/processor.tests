import system { FakeLog }

with Http = web.FakeHttp {}, Log = FakeLog.new()
with Processor = HttpProcessor { api: web.Client { site: web.site("https://cards.example") } }

test "a retry is one POST, with its id and its key" {
  _ = Processor.retry("Ch_1", "Ch_1:2")
  expect Http.sent.size == 1
  expect Http.sent[0].header("idempotency-key") == "Ch_1:2"
  expect Http.sent[0].body == `{"id":"Ch_1"}`.bytes
}

test "a request whose answer is lost isn't repeated, even by a client that retries"
    with Processor = HttpProcessor {
      api: web.Client {
        site: web.site("https://cards.example"),
        retry: web.Retry { max_attempts: 3 },
      },
    } {
  Http.send.answer_next(:ok(each(web.SendResult.timed_out, web.reply(503))))
  expect Processor.retry("ch_1", "ch_1:2") == :answer(:unanswered)
  expect Http.send.calls.size == 1
}

test "each verdict is read" {
  verdict = each(Verdict.all)
  expect outcome_of(web.reply(200, "\{\"result\":\"{verdict.name}\"}")).name == verdict.name
}

test "a refusal of the request itself isn't an attempt" {
  expect outcome_of(web.reply(each(401, 403, 404, 429))) == :not_tried
}

test "no other status gives an attempt back" {
  for status in 200..600 {
    expect (outcome_of(web.reply(u16(status))) is :not_tried) == (status is 401 | 403 | 404 | 429)
  }
}

test "each result is read with its own status, and with no other" {
  name = each("approved", "soft_decline", "hard_decline", "unknown_charge")
  for status in 200..600 {
    is_its_own = if name == "unknown_charge" { status == 404 } else { status < 300 }
    without_result = if status is 401 | 403 | 404 | 429 { "not_tried" } else { "unanswered" }
    expect outcome_of(web.reply(u16(status), "\{\"result\":\"{name}\"}")).name
      == if is_its_own { name } else { without_result }
  }
}

test "a 404 with any other body may be a wrong address" {
  body = each(
    "unknown_charge",
    "\{}",
    `{"result":"unknown"}`,
    `{"error":"unknown_charge"}`,
    `{"result":"unknown_charge"`,
  )
  expect outcome_of(web.reply(404, body)) == :not_tried
}

test "an unknown charge asks for no pause, even with a Retry-After" {
  Http.send.answer_next(:ok(web.reply(404, `{ "result": "unknown_charge" }`, [
    ("retry-after", "90"),
  ])))
  expect Processor.retry("ch_1", "ch_1:2") == :answer(:unknown_charge)
}

test "a refusal's Retry-After is passed on" {
  Http.send.answer_next(:ok(web.reply(429, headers: [("retry-after", "90")])))
  expect Processor.retry("ch_1", "ch_1:2") == :busy(:not_tried, 90s)
}

test "a Retry-After is heeded for at most a day" {
  Http.send.answer_next(:ok(web.reply(429, headers: [("retry-after", "999999999")])))
  expect Processor.retry("ch_1", "ch_1:2") == :busy(:not_tried, 24h)
}

test "a Retry-After doesn't give back an attempt that may have been made" {
  Http.send.answer_next(:ok(web.reply(503, headers: [("retry-after", "90")])))
  expect Processor.retry("ch_1", "ch_1:2") == :busy(:unanswered, 90s)
}

test "anything else may have charged the card" {
  expect outcome_of(web.reply(each(302, 400, 402, 409, 500, 503), `{"result":"approved"}`))
    == :unanswered
  expect outcome_of(web.reply(200, each("", "\{}", `{"result":"pending"}`))) == :unanswered
  expect outcome_of(:timed_out) == :unanswered
}
