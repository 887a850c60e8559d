// A model of everything that can happen to one charge, over any number of runs. The program doesn't
// use it. It drives the real Item, and its claims are proved after each method, so they hold for
// any events in any order.
//
// It assumes that the journal keeps what it said was saved, and that the processor honors keys.
import ./items { Declined, Item, Outcome }
import ./schedule { Jitter, Policy }

// What the card would say if it were tried now.
pub table Verdict | outcome: Outcome {
  approved        | :approved
  soft_decline    | :soft_decline
  hard_decline    | :hard_decline
}

// What becomes of a call. One that's `:delayed` may reach the processor later, or never.
pub type Fate = turned_away | delayed | answer_lost(Verdict) | answered(Verdict)

pub type History {
  pub readonly item: Item,   // as the journal has it
  pub readonly tries: Size,  // the batch's, and each call since that may have tried the card
  pub readonly charges: Size = 0,
  sent: Set<Size> = Set(),               // the keys of those calls, by their numbers
  verdicts: Map<Size, Verdict> = Map(),  // for each key that the processor has acted on
}
  // Nobody is charged twice.
  claim @charges <= 1

  // An item is settled only if it was paid, and one that was paid is settled or marked as in doubt.
  claim if @item.status is :settled { @charges == 1 }
  claim if @charges == 1 { @item.status is :settled or @item.open_attempt is not none }

  // No try is ever left out of the item's count.
  claim @tries <= @item.attempts

  // The rest say why. Only the open key can still charge the card, and one that has stays open.
  claim if @item.open_attempt is some(key) { key <= @item.attempts }
  claim every key in @sent { @verdicts.has(key) or @item.open_attempt == key }
  claim if @charges == 0 {
    every _, verdict in @verdicts { verdict is not :approved }
  } else if @item.status is :settled {
    every key in @sent { @verdicts.has(key) }
  } else {
    @item.open_attempt is some(key) and @verdicts.get(key) == :approved
  }

pub fn History.new(row: Declined, policy: Policy, now: Moment, jitter: Jitter) -> History {
  History { item: Item.new(row, policy, now, jitter), tries: row.attempts }
}

// The processor acts on a key once, and gives a repeat the same answer.
fn process(
  edit verdicts: Map<Size, Verdict>,
  edit charges: Size,
  key: Size,
  verdict: Verdict,
) -> Verdict {
  if verdicts.get(key) is some(first) { return first }
  verdicts[key] = verdict
  if verdict is :approved { charges += 1 }
  verdict
}

// A worker makes an attempt. If `dies`, the run ends before it has saved the result. An attempt
// whose call isn't made leaves the item as it was, or if the run dies, is like one that's turned
// away.
pub fn History.attempt(
  edit self,
  fate: Fate,
  dies: Bool,
  policy: Policy,
  now: Moment,
  jitter: Jitter,
) {
  // No call takes the card's tries over its cap.
  claim @tries == old @tries or @tries <= @item.cap

  if @item.status is not :due(_) { return }
  @item.begin_attempt()
  key = @item.open_attempt else panic("an attempt is open")
  if fate is not :turned_away {
    @tries += 1
    @sent.add(key)
  }

  outcome: Outcome = match fate {
    :turned_away => :not_tried
    :delayed => :unanswered
    :answer_lost(verdict) => {
      _ = process(edit @verdicts, edit @charges, key, verdict)
      :unanswered
    }
    :answered(verdict) => process(edit @verdicts, edit @charges, key, verdict).outcome
  }

  if not dies { @item.end_attempt(outcome, policy, now, jitter) }
}

// A call that was sent at any time before reaches the processor now.
pub fn History.arrive_late(edit self, key: Size, verdict: Verdict) {
  if @sent.has(key) { _ = process(edit @verdicts, edit @charges, key, verdict) }
}

pub fn History.postpone(edit self, policy: Policy, now: Moment) { _ = @item.postpone(policy, now) }

// Another run starts, with any count and cap in its file, and any options.
pub fn History.rerun(edit self, row: Declined, policy: Policy, now: Moment, jitter: Jitter) {
  @item.resume(row, policy, now, jitter)
}
