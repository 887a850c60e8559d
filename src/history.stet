// A model of everything that can happen to one charge, over any number of runs. The program doesn't
// use it. It drives the real Item, and its claims are proved after each method, so they hold for
// any events in any order.
//
// It assumes that the journal keeps what it said was saved, that the clock isn't set back, that
// findings are true, and that the processor honors a key for a minute longer than `key_life`, which
// no run's --key-life exceeds.
import ./items { Declined, Finding, Item, Outcome }
import ./schedule { Delay, Jitter, Policy }

// What the card would say if it were tried now.
pub table Verdict | outcome: Outcome {
  approved        | :approved
  soft_decline    | :soft_decline
  hard_decline    | :hard_decline
}

// What becomes of a call. One that's `:delayed` may reach the processor later, or never.
pub type Fate = turned_away | unknown_charge | delayed | answer_lost(Verdict) | answered(Verdict)

const margin = 1m
pub type Wait = Duration where it >= 0s
pub type Latency = Duration where 0s <= it <= margin

// What the processor did with a key, and when.
data Action { verdict: Verdict, at: Moment }

pub type History {
  key_life: Delay,
  now: Moment,
  pub readonly item: Item,   // as the journal has it
  pub readonly tries: Size,  // the batch's, and each call since that may have tried the card
  pub readonly charges: Size = 0,
  sent: Map<Size, Moment> = Map(),  // when each of those calls' keys was last sent, by its number
  actions: Map<Size, Action> = Map(),
  findings: List<Finding> = [],  // all that the operator has ever written down
  cleared: Set<Size> = Set(),    // the keys that a `not_charged` has applied to
}
  // Nobody is charged twice.
  claim @charges <= 1

  // An item is settled only if it was paid, and one that was paid is settled or marked as in doubt.
  claim if @item.status is :settled { @charges == 1 and @item.open_attempt is none }
  claim if @charges == 1 { @item.status is :settled or @item.open_attempt is not none }

  // No try is ever left out of the item's count.
  claim @tries <= @item.attempts

  // A count is never lowered, and a closed item's card is never tried again.
  claim every method { @item.attempts >= old @item.attempts }
  claim every method {
    if (old @item).is_closed() { @item.is_closed() and @tries == old @tries }
  }

  // A key that was cleared is never open again.
  claim every key in @cleared { key <= @item.attempts and @item.open_attempt != key }

  // The rest say why. Only the open key can still charge the card, and one that has stays open.
  claim if @item.open_attempt is some(key) { key <= @item.attempts }
  claim every key, _ in @sent { @actions.has(key) or @item.open_attempt == key }
  claim if @charges == 0 {
    every _, action in @actions { action.verdict is not :approved }
  } else if @item.status is :settled {
    every key, _ in @sent { @actions.has(key) }
  } else {
    @item.open_attempt is some(key) and @actions.get(key)?.verdict == :approved
  }

  // A key is never sent a whole life after the processor acted on it, since its age counts from
  // before then.
  claim every key, sent_at in @sent { key <= @item.attempts and sent_at <= @now }
  claim every key, action in @actions {
    @sent.get(key) is some(sent_at) and sent_at - action.at < @key_life
  }

  claim if @item.open_attempt is some(key) {
    @item.open_since is some(since)
      and since <= @now
      and if @actions.get(key) is some(action) { since <= action.at }
  }

  // `charged` stays true, and `not_charged` does for as long as the count stays the same.
  claim every finding in @findings {
    match finding {
      :charged(_) => @charges == 1
      :not_charged(_, attempts) => attempts is some(count)
        and count <= @item.attempts
        and if count == @item.attempts and @item.open_attempt is some(key) {
          @charges == 0 and (@actions.has(key) or not @sent.has(key))
        }
      :closed => true
    }
  }

pub fn History.new(
  row: Declined,
  key_life: Delay,
  policy: Policy,
  now: Moment,
  jitter: Jitter,
) -> History {
  History { key_life, now, item: Item.new(row, policy, now, jitter), tries: row.attempts }
}

pub fn History.wait(edit self, time: Wait) { @now += time }

fn Action.is_forgotten(self, key_life: Delay, now: Moment) -> Bool {
  now - @at >= key_life + margin
}

// The processor gives a repeat the same answer, unless it has forgotten the key.
fn process(
  edit actions: Map<Size, Action>,
  edit charges: Size,
  key_life: Delay,
  key: Size,
  action: Action,
) -> Verdict {
  if actions.get(key) is some(first) and not first.is_forgotten(key_life, action.at) {
    return first.verdict
  }

  actions[key] = action
  if action.verdict is :approved { charges += 1 }
  action.verdict
}

// A worker makes an attempt, which takes `saving` to be saved and `latency` to reach the processor.
// If `dies`, the run ends before it has saved the result. An attempt whose call isn't made leaves
// the item as it was, or if the run dies, is like one that's turned away.
pub fn History.attempt(
  edit self,
  fate: Fate,
  dies: Bool,
  policy: Policy,
  jitter: Jitter,
  saving: Wait = 0s,
  latency: Latency = 0s,
) {
  // No call takes the card's tries over its cap.
  claim @tries == old @tries or @tries <= @item.cap

  // No call has a key that was cleared.
  claim every key in @cleared { @sent.get(key) == (old @sent).get(key) }

  if policy.key_life > @key_life or @item.status is not :due(_) { return }
  if @item.expire(policy, @now) { return }
  held = @item
  @item.begin_attempt(@now)
  @now += saving
  if held.is_key_too_old(policy, @now) {
    if not dies { @item = held }
    return
  }

  key = @item.open_attempt else panic("an attempt is open")
  if fate is not :turned_away | :unknown_charge {
    @tries += 1
    @sent[key] = @now
  }

  @now += latency
  outcome: Outcome = match fate {
    :turned_away => :not_tried
    :unknown_charge => :unknown_charge
    :delayed => :unanswered
    :answer_lost(verdict) => {
      _ = process(edit @actions, edit @charges, @key_life, key, Action { verdict, at: @now })
      :unanswered
    }
    :answered(verdict) =>
      process(edit @actions, edit @charges, @key_life, key, Action { verdict, at: @now }).outcome
  }

  if not dies { @item.end_attempt(outcome, policy, @now, jitter) }
}

// A call that was sent at any time before reaches the processor now. No program could help one that
// is held up for over a minute and finds its key forgotten, so that's left out.
pub fn History.arrive_late(edit self, key: Size, verdict: Verdict) {
  sent_at = @sent.get(key) else return
  is_forgotten = @actions.get(key) is some(first) and first.is_forgotten(@key_life, @now)
  if @now - sent_at > margin and is_forgotten { return }
  _ = process(edit @actions, edit @charges, @key_life, key, Action { verdict, at: @now })
}

pub fn History.postpone(edit self, policy: Policy) { _ = @item.postpone(policy, @now) }

// Another run starts, with any count and cap in its file, and any options.
pub fn History.rerun(edit self, row: Declined, policy: Policy, jitter: Jitter) {
  @item.resume(row, policy, @now, jitter)
  _ = @item.expire(policy, @now)
}

// The operator asks the processor about the unanswered key, and writes down the answer with the
// count. `not_charged` is only true if no call that has been sent will charge the card later.
pub fn History.look_up(edit self) {
  number = @item.open_attempt else return
  key = @item.idempotency_key()
  if @actions.get(number)?.verdict == :approved {
    @findings.push(:charged(key))
    return
  }

  if not @actions.has(number) { @sent.swap_remove(number) }
  @findings.push(:not_charged(key, @item.attempts))
}

pub fn History.write_off(edit self) { @findings.push(:closed) }

// A run is given any one of the findings, however old it is and however often it has been given.
pub fn History.give_finding(edit self, which: Size, policy: Policy, jitter: Jitter) {
  finding = @findings.get(which) else return
  if finding is :not_charged(_, _) and not @item.has_outdated(finding) {
    @cleared.add(@item.open_attempt else panic("the finding has its key"))
  }

  @item.apply(finding, policy, @now, jitter)
}
