// Calls the card processor over HTTP. README.md describes the API.
import json { Json }
import logging
import web { Http }
import ./items { Outcome }

// There's no time limit here, since one that ran out would throw an answer away. It's for the
// provider to give up on a call that gets none.
pub port Processor {
  // `:busy` is a call that got no result, and was told how long to stay away.
  retry(id: Str, idempotency_key: Str) within forever -> answer(Outcome) | busy(Outcome, Duration)
}

data Retry is Json { id: Text }

type Verdict = approved | soft_decline | hard_decline
data Reply is Json { result: Verdict }
data Refusal is Json { result: Text }

table outcome_for(verdict: Verdict) -> Outcome {
  :approved     => :approved
  :soft_decline => :soft_decline
  :hard_decline => :hard_decline
}

// An attempt is only given back if it's certain that the card wasn't tried. Other 4xx statuses
// don't show that, since some processors send one for a decline.
fn was_not_tried(sent: web.SendResult) -> Bool {
  sent.shows_not_done() and (sent.status() is none or sent.status() is some(401 | 403 | 404 | 429))
}

// Any other 404 may mean a wrong address, and says nothing about the item.
fn is_unknown_charge(sent: web.SendResult) -> Bool {
  :response(response) = sent else return false
  if response.status != 404 { return false }
  refusal = json.decode<Refusal>(response.body) catch _ { return false }
  refusal.result == "unknown_charge"
}

fn outcome_of(sent: web.SendResult) -> Outcome {
  if was_not_tried(sent) {
    return if is_unknown_charge(sent) { :unknown_charge } else { :not_tried }
  }

  :response(response) = sent else return :unanswered
  if not response.ok() { return :unanswered }
  reply = json.decode<Reply>(response.body) catch _ { return :unanswered }
  outcome_for(reply.result)
}

pub data HttpProcessor { api: web.Client }

pub fn HttpProcessor.from_env() -> HttpProcessor {
  api = web.from_env(url: "PROCESSOR_URL", bearer: "PROCESSOR_TOKEN")
  HttpProcessor { api: web.Client { ..api, timeout: 25s } }
}

pub HttpProcessor is Processor {
  fn retry(self, id: Str, idempotency_key: Str) -> Processor.retry {
    // One attempt is one request, which has the item's key and which nothing below may repeat.
    claim web.Client.send.calls.size == 1
    claim before web.Client.send(_, _, request) {
      request.effect is :once and request.headers.has(("idempotency-key", idempotency_key))
    }

    claim Http.send.calls.size <= 1
    claim never uses network except [web.Client.send]

    // An attempt is given back only if the card wasn't tried. Only a 404 says that a charge is
    // unknown, and only a 2xx gives any other result.
    claim last web.Client.send returned sent and match result {
      :answer(:not_tried) | :busy(:not_tried, _) => sent.shows_not_done()
      :answer(:unknown_charge) => sent.shows_not_done() and sent.status() == 404
      :busy(outcome, _) => outcome is :unanswered
      :answer(:approved | :soft_decline | :hard_decline) =>
        sent is :response(response) and 200 <= response.status <= 299
      else => true
    }

    // A call that gets no result passes on the Retry-After of any response that the client returns.
    // With `truncate_body`, that includes a 4xx or 5xx whose body broke off. The client returns no
    // response for a 2xx or 3xx that broke off, so its Retry-After is lost.
    claim before web.Client.send(_, _, request) { request.truncate_body }
    claim last web.Client.send returned sent
      and if sent is :response(response) {
        match result {
          :answer(outcome) if not outcome.is_result =>
            web.Response.retry_after(response, _, _) returned none
          :busy(_, time) => web.Response.retry_after(response, _, _) returned some(time)
          else => true
        }
      }

    body = json.encode(Retry { id })

    // Without `:once`, the client may repeat a request that has a key, and nothing would count
    // that.
    call = web.Request {
      method: "POST",
      headers: [("idempotency-key", idempotency_key)],
      body: :json(body),
      effect: :once,
      truncate_body: true,
    }

    sent = @api.send("/retries", call)
    outcome = outcome_of(sent)
    if not outcome.is_result {
      logging.warn("no result from the processor", [("item", "{id}"), ("got", "{sent.describe()}")])
      if sent is :response(response) and response.retry_after(Clock.now()) is some(time) {
        return :busy(outcome, time)
      }
    }

    :answer(outcome)
  }
}
