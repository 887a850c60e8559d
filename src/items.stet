// A failed charge, and the only ways in which it can change.
import csv
import json { Json }
import ./schedule { Jitter, Policy, Slot }

// An id is sent in an HTTP header, and is the first word of its line in the report.
pub type Id = Text
  where not it.is_empty() and it.bytes.all(byte => byte is '!'..='~'),
    "must be ASCII letters, digits or punctuation, with no spaces"

pub type Reason = reached_cap | hard_decline | key_too_old | unknown_charge | closed
pub type Status = due(Slot) | in_flight | settled | given_up(Reason)

// What findings have added to a settled item.
pub type Remark = confirmed_by_hand | also_closed

// What an operator has found out about an item. `attempts` is its count when they looked, or none
// for a number that's too large to be any item's.
pub type Finding = charged(key: Text) | not_charged(key: Text, attempts: Int?) | closed

pub fn Finding.word(self) -> Str {
  match self {
    :charged(_) => "charged"
    :not_charged(_, _) => "not_charged"
    :closed => "closed"
  }
}

// How an attempt ended. A result is the processor's word on the item. Without one, the call was
// either turned away with the card `not_tried`, or is `unanswered` and may have charged it. The
// card isn't tried for an `unknown_charge` either.
pub table Outcome | is_result: Bool {
  approved        | true
  soft_decline    | true
  hard_decline    | true
  unknown_charge  | true
  not_tried       | false
  unanswered      | false
}

// Other claims go by that column, so this one keeps a slip in it from changing them too.
claim every outcome: Outcome {
  outcome.is_result == (outcome is not :not_tried | :unanswered)
}

pub type Item {
  pub readonly id: Id,
  pub readonly attempts: Size,  // This includes one that's in flight.
  pub readonly cap: Size,
  pub readonly status: Status,

  // These two are its unanswered key: an idempotency key that may have charged the card, and that
  // later attempts repeat until it gets a result. They're the number of the attempt that first used
  // it, and when that began, which older journals don't say. The journal has them by these names.
  pub readonly open_attempt: Size? = none,
  pub readonly open_since: Moment? = none,

  // Whether its last call got no result, which may be this item's fault and not the processor's.
  pub readonly is_suspect: Bool = false,

  // An answer about this item asked for no calls, for any item, until this time. It's kept here so
  // that the answer can't be saved without it.
  pub readonly retry_after: Moment? = none,

  pub readonly remark: Remark? = none,
}
  // An item at its cap is never scheduled, and no attempt goes over the cap.
  claim if @status is :due(_) { @attempts < @cap }
  claim if @status is :in_flight { 1 <= @attempts <= @cap }

  claim if @remark is not none { @status is :settled }

  // Only a finding can change an item that's settled or given up.
  claim every method except [apply] {
    if old @status is :settled | :given_up(_) { self == old self }
  }

  // Not even a finding can undo a settlement, reopen a closed item or bring back one at its cap.
  claim every method { keeps_ending(self, old self) }

  // A Retry-After is never forgotten or cut short.
  claim every method {
    if old @retry_after is some(asked) { @retry_after is some(kept) and kept >= asked }
  }

pub Item is Json { is_saved = true }

// Whether `item` is still finished, if `earlier` was for any reason but the age of its key.
pub spec fn keeps_ending(item: Item, earlier: Item) -> Bool {
  (not earlier.is_closed() or item.is_closed()) and match earlier.status {
    :settled => item.status is :settled
    :given_up(:key_too_old) | :due(_) | :in_flight => true
    :given_up(_) => item.status == earlier.status or item.status is :settled | :given_up(:closed)
  }
}

// What has to be true of an item after a failed attempt.
pub spec fn is_rescheduled(item: Item, policy: Policy, now: Moment, jitter: Jitter) -> Bool {
  if item.attempts >= item.cap {
    item.status == :given_up(:reached_cap)
  } else {
    item.status is :due(slot)
      and not policy.blackouts.covers(slot.at)
      and slot.at >= now + policy.backoff.lower_bound(item.attempts)
      and slot.wanted() == now + policy.backoff.jittered(item.attempts, jitter)
      and policy.blackouts.is_first_clear(slot.at, slot.wanted())
  }
}

fn after_failure(attempts: Size, cap: Size, policy: Policy, now: Moment, jitter: Jitter) -> Status {
  if attempts >= cap { return :given_up(:reached_cap) }
  :due(policy.next_attempt(attempts, now, jitter))
}

// An item as it comes back from the batch.
pub data Declined { id: Id, attempts: Size, cap: Size }
Declined is csv.Csv

// The batch doesn't say when it last tried the card, so the first backoff counts from `now`.
pub fn Item.new(declined: Declined, policy: Policy, now: Moment, jitter: Jitter) -> Item {
  claim result.id == declined.id
  claim result.attempts == declined.attempts and result.cap == declined.cap
  claim is_rescheduled(result, policy, now, jitter)

  Declined { id, attempts, cap } = declined
  Item { id, attempts, cap, status: after_failure(attempts, cap, policy, now, jitter) }
}

// Brings an item that an earlier run saved up to date with its row in the items file. An attempt
// that was in flight when that run died is taken to have got no answer.
pub fn Item.resume(edit self, row: Declined, policy: Policy, now: Moment, jitter: Jitter) {
  claim @id == old @id and @retry_after == old @retry_after and @status is not :in_flight
  claim @open_attempt == old @open_attempt and @open_since == old @open_since
  claim if old @status is :settled | :given_up(_) {
    self == old self
  } else {
    @attempts == max(old @attempts, row.attempts)
      and @cap == row.cap
      and (@status is :due(_)) == (@attempts < @cap)
  }

  // An attempt that was cut off, or one that only the file knew of, starts a new backoff.
  claim if old @status is :in_flight or (old @status is :due(_) and row.attempts > old @attempts) {
    is_rescheduled(self, policy, now, jitter)
  }

  // Otherwise the backoff that was picked stands, and is moved past this run's windows.
  claim if old @status is :due(picked) and row.attempts <= old @attempts {
    if @attempts >= @cap {
      @status == :given_up(:reached_cap)
    } else {
      @status is :due(slot)
        and picked.wanted() <= slot.wanted() <= max(picked.wanted(), now)
        and policy.blackouts.is_first_clear(slot.at, slot.wanted())
    }
  }

  claim if @due_at() is some(at) { not policy.blackouts.covers(max(at, now)) }

  // Once an item's backoff has passed, nothing holds it back but one of this run's windows.
  claim if old @status is :due(picked) and row.attempts <= old @attempts {
    every skipped: Moment {
      if @due_at() is some(at) and max(picked.wanted(), now) <= skipped < at {
        policy.blackouts.covers(skipped)
      }
    }
  }

  attempts = max(@attempts, row.attempts)
  status = match @status {
    :settled | :given_up(_) => return
    :due(slot) if attempts == @attempts and attempts < row.cap =>
      :due(policy.slot_for(slot.wanted()))
    :due(_) | :in_flight => after_failure(attempts, row.cap, policy, now, jitter)
  }

  self = Item { ..self, attempts, cap: row.cap, status }
  _ = @postpone(policy, now)
}

pub fn Item.due_at(self) -> Moment? {
  if @status is :due(slot) { slot.at } else { none }
}

// An attempt that was due outside the windows can still meet one, if the workers were busy or the
// program wasn't running. This moves such an attempt to the window's end, and returns true.
pub fn Item.postpone(edit self, policy: Policy, now: Moment) -> Bool {
  claim self == Item { ..old self, status: @status }
  claim result == (old @due_at() is some(at) and policy.blackouts.covers(max(at, now)))
  claim if result {
    @status is :due(slot)
      and old @due_at() is some(before)
      and slot.at > now
      and slot.wanted() == max(before, now)
      and policy.blackouts.is_first_clear(slot.at, slot.wanted())
  } else {
    self == old self
  }

  due_at = @due_at() else return false
  slot = policy.slot_for(max(due_at, now))
  if slot.postponed_from is none { return false }
  @status = :due(slot)
  true
}

// Whether it has an unanswered key that the processor may have forgotten.
pub fn Item.is_key_too_old(self, policy: Policy, now: Moment) -> Bool {
  if @open_attempt is none { return false }
  since = @open_since else return true
  now - since >= policy.key_life
}

// Gives up a due item whose key is too old to repeat, and returns true. Any other key could charge
// the card twice too.
pub fn Item.expire(edit self, policy: Policy, now: Moment) -> Bool {
  claim result
    == (old @status is :due(_)
      and @open_attempt is not none
      and not (@open_since is some(since) and now - since < policy.key_life))
  claim self == if result { Item { ..old self, status: :given_up(:key_too_old) } } else { old self }

  if @status is not :due(_) or not @is_key_too_old(policy, now) { return false }
  @status = :given_up(:key_too_old)
  true
}

pub fn Item.begin_attempt(edit self, now: Moment) {
  require @status is :due(_)
  claim @status is :in_flight and @attempts == old @attempts + 1 and @attempts <= @cap
  claim @id == old @id and @cap == old @cap
  claim @open_attempt == (old @open_attempt else @attempts)
  claim if old @open_attempt is none { @open_since == now } else { @open_since == old @open_since }

  @attempts += 1
  if @open_attempt is none {
    @open_attempt = @attempts
    @open_since = now
  }

  @status = :in_flight
}

pub fn Item.idempotency_key(self) -> Text {
  claim @open_attempt is some(number) and result == "{@id}:{number}"

  "{@id}:{@open_attempt else panic("only an open attempt is sent")}"
}

pub fn Item.unanswered_key(self) -> Text? {
  if @open_attempt is none { none } else { @idempotency_key() }
}

// It's known what became of the key, so the next attempt has a new one.
fn clear_unanswered_key(edit item: Item) {
  claim item == Item { ..old item, open_attempt: none, open_since: none }

  item.open_attempt = none
  item.open_since = none
}

pub fn Item.end_attempt(
  edit self,
  outcome: Outcome,
  policy: Policy,
  now: Moment,
  jitter: Jitter,
  retry_after: Moment? = none,
) {
  require @status is :in_flight
  claim @id == old @id and @cap == old @cap
  claim @attempts
    == if outcome is :unknown_charge | :not_tried { old @attempts - 1 } else { old @attempts }
  claim match outcome {
    :approved => @status is :settled
    :hard_decline => @status == :given_up(:hard_decline)
    :unknown_charge => @status == :given_up(:unknown_charge)
    :soft_decline | :not_tried | :unanswered => is_rescheduled(self, policy, now, jitter)
  }

  claim @is_suspect == (not outcome.is_result)
  claim if retry_after is some(asked) {
    @retry_after is some(kept) and kept >= asked and (kept == asked or kept == old @retry_after)
  } else {
    @retry_after == old @retry_after
  }

  // A key that may have charged the card is kept until the processor says what became of it.
  claim if outcome is :unanswered
      or (outcome is :unknown_charge | :not_tried and old @open_attempt != old @attempts) {
    @open_attempt == old @open_attempt and @open_since == old @open_since
  } else {
    @open_attempt is none and @open_since is none
  }

  is_still_unanswered = match outcome {
    :unanswered => true
    :unknown_charge | :not_tried => @open_attempt != @attempts
    :approved | :soft_decline | :hard_decline => false
  }

  if not is_still_unanswered { clear_unanswered_key(edit self) }
  if outcome is :unknown_charge | :not_tried { @attempts -= 1 }
  @is_suspect = not outcome.is_result
  if retry_after is some(asked) { @retry_after = max(asked, @retry_after else asked) }
  @status = match outcome {
    :approved => :settled
    :hard_decline => :given_up(:hard_decline)
    :unknown_charge => :given_up(:unknown_charge)
    :soft_decline | :not_tried | :unanswered => after_failure(@attempts, @cap, policy, now, jitter)
  }
}

pub fn Item.is_closed(self) -> Bool {
  claim if result { @status is :settled | :given_up(_) }

  @status == :given_up(:closed) or @remark == :also_closed
}

spec fn Item.has_unanswered_key(self, key: Str) -> Bool {
  @open_attempt is some(number) and key == "{@id}:{number}"
}

// Whether the finding is of a charge that this item's record can't account for.
pub fn Item.contradicts(self, finding: Finding) -> Bool {
  claim result
    == (finding is :charged(key) and @status is not :settled and not @has_unanswered_key(key))

  finding is :charged(key) and @status is not :settled and @unanswered_key() != key
}

// Any repeat of a key that may have charged the card has raised the count.
pub fn Item.has_outdated(self, finding: Finding) -> Bool {
  finding is :not_charged(key, attempts) and (@unanswered_key() != key or attempts != @attempts)
}

// An attempt that a crash cut off stays in flight if its key is cleared, since what comes next
// depends on the cap that the item is resumed with.
pub fn Item.apply(edit self, finding: Finding, policy: Policy, now: Moment, jitter: Jitter) {
  claim (@id, @attempts, @cap, @retry_after) == (old @id, old @attempts, old @cap, old @retry_after)

  claim if finding is :charged(key) {
    if old @status is not :settled and (old self).has_unanswered_key(key) {
      @status is :settled
        and @open_attempt is none
        and @remark
          == if old @status is :given_up(:closed) { :also_closed } else { :confirmed_by_hand }
    } else {
      self == old self
    }
  }

  claim if finding is :not_charged(key, attempts) {
    if (old self).has_unanswered_key(key) and attempts == old @attempts {
      @open_attempt is none
        and @remark == old @remark
        and if old @status is :given_up(:key_too_old) {
          is_rescheduled(self, policy, now, jitter)
        } else {
          @status == old @status
        }
    } else {
      self == old self
    }
  }

  claim if finding is :closed {
    self
      == if old @status is :settled {
        Item { ..old self, remark: :also_closed }
      } else {
        Item { ..old self, status: :given_up(:closed) }
      }
  }

  match finding {
    :charged(key) => if @status is not :settled and @unanswered_key() == key {
      remark: Remark = if @is_closed() { :also_closed } else { :confirmed_by_hand }
      self = Item { ..self, status: :settled, remark }
      clear_unanswered_key(edit self)
    }
    :not_charged(_, _) => if not @has_outdated(finding) {
      clear_unanswered_key(edit self)
      if @status is :given_up(:key_too_old) {
        @status = after_failure(@attempts, @cap, policy, now, jitter)
      }
    }
    :closed => if @status is :settled {
      @remark = :also_closed
    } else {
      @status = :given_up(:closed)
    }
  }
}
