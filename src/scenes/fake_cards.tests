// The fake processors that the scenes in this folder call. Each keeps a list of its `calls`.
import server/scenarios { FakeResponse, PeerRequest, Peers }

pub data Call { id: Text, key: Text, at: Moment }

fn call_in(request: PeerRequest) -> Call {
  expect request.route == ["POST", "retries"]
  expect request.header("authorization") == "Bearer secret"
  key = request.header("idempotency-key") else panic("no key")
  Call { id: request.text_at("id"), key, at: request.at }
}

pub fn response_for(result: Str) -> FakeResponse {
  FakeResponse {
    status: if result == "unknown_charge" { 404 } else { 200 },
    body: "\{\"result\":\"{result}\"}",
  }
}

table attempts_left(id: Str) -> Int {
  "broke"            => 2
  "paid" or "stolen" => 3
  "patient"          => 10
  "fifth"            => 1
  else               => 0
}

// It approves "paid", gives "stolen" a hard decline, and gives any other id a soft one. It fails
// the test at a call that goes over an item's cap or would charge a card twice.
pub shared data StrictCards {
  busy_answers: Size = 0,  // So many calls are first told to stay away for 2 hours, and not listed.
  busy_status: Int = 429,
  calls: List<Call> = [],
  charged_keys: Set<Text> = Set(),
}

pub StrictCards is Peers {
  fn respond(edit self, request: PeerRequest) -> FakeResponse {
    call = call_in(request)
    if @busy_answers > 0 {
      @busy_answers -= 1
      return FakeResponse { status: @busy_status, headers: [("retry-after", "7200")] }
    }

    @calls.push(call)
    expect @calls.count(made => made.id == call.id) <= attempts_left(call.id)

    // Each new key would be a new charge.
    if call.id == "paid" { @charged_keys.add(call.key) }
    expect @charged_keys.size <= 1

    response_for(match call.id {
      "paid" => "approved"
      "stolen" => "hard_decline"
      else => "soft_decline"
    })
  }
}

// The ways that a call can get no answer. A status of 0 hangs up.
pub table Loss           | status: Int | is_acted_on: Bool {
  hang_up_after_charging | 0           | true
  error_after_charging   | 500         | true
  error_before_charging  | 500         | false
}

// Its first calls meet the `losses`, in order. It approves all that it acts on, and charges the
// card for any key that it doesn't remember.
pub shared data LossyCards {
  losses: List<Loss>,
  keeps_keys_for: Duration = 24h,
  calls: List<Call> = [],
  charged_at: Map<Text, Moment> = Map(),  // by key
  charges: Int = 0,
}

pub LossyCards is Peers {
  fn respond(edit self, request: PeerRequest) -> FakeResponse {
    call = call_in(request)
    loss = @losses.get(@calls.size)
    @calls.push(call)
    is_known = @charged_at.get(call.key) is some(at) and call.at - at <= @keeps_keys_for
    if loss?.is_acted_on != false and not is_known {
      @charged_at[call.key] = call.at
      @charges += 1
    }

    FakeResponse { ..response_for("approved"), status: loss?.status else 200 }
  }
}

// It answers as its `script` says, which is given the call and all the earlier ones.
pub shared data ScriptedCards { script: fn(Call, [Call]) -> FakeResponse, calls: List<Call> = [] }

pub ScriptedCards is Peers {
  fn respond(edit self, request: PeerRequest) -> FakeResponse {
    call = call_in(request)
    response = @script(call, @calls)
    @calls.push(call)
    response
  }
}

fn approve(_call: Call, _earlier: [Call], delay_ms: Size) -> FakeResponse {
  FakeResponse { ..response_for("approved"), delay_ms }
}

pub fn approving_cards(delay_ms: Size = 0) -> ScriptedCards {
  ScriptedCards { script: approve(_, _, delay_ms) }
}
