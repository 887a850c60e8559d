// Where every item of a run is: waiting for its time, held by a worker, or finished. A worker takes
// an item off the board to work on it, so there's nothing left for a second worker to take.
import ./items { Id, Item }

type Waiting { at: Moment, item: Item }

pub type Board {
  waiting: Heap<Waiting> = Heap(),
  suspects: Heap<Waiting> = Heap(),  // These wait apart, so that the others can overtake them.
  pub readonly held: Set<Id> = Set(),
  finished: List<Item> = [],
}
  claim every entry in @waiting.items() {
    entry.item.due_at() == entry.at and not entry.item.is_suspect
  }
  claim every entry in @suspects.items() {
    entry.item.due_at() == entry.at and entry.item.is_suspect
  }
  claim every id: Id { @places_of(id) <= 1 }
  claim is_heap(@waiting.items(), is_due_before) and is_heap(@suspects.items(), is_due_before)
  claim every item in @finished { item.status is :settled | :given_up(_) }

// How many times the board has this item.
pub spec fn Board.places_of(self, id: Id) -> Int {
  @waiting.items().count(entry => entry.item.id == id)
    + @suspects.items().count(entry => entry.item.id == id)
    + Int(@held.has(id))
    + @finished.count(item => item.id == id)
}

// Whether the board has this item, exactly as it is, and no worker holds it.
pub spec fn Board.has(self, item: Item) -> Bool {
  @finished.has(item)
    or any entry in @waiting.items() { entry.item == item }
    or any entry in @suspects.items() { entry.item == item }
}

fn is_due_before(a: Waiting, b: Waiting) -> Bool { a.at < b.at }

pub fn Board.new(take items: List<Item>) -> Board {
  claim every id: Id {
    result.places_of(id) == Int((old items).any(item => item.id == id))
  }

  claim every item: Item { result.has(item) == (old items).has(item) }

  var board = Board {}, seen = Set<Id>()
  for at, item in take items {
    invariant every id: Id { board.places_of(id) == Int(seen.has(id)) }
    invariant every id: Id { seen.has(id) == (old items)[..at].any(done => done.id == id) }

    if not seen.add(item.id) { panic("the items have different ids") }
    board.held.add(item.id)
    board.release(item)
  }

  board
}

// When the earliest waiting item is due, or none if no item is waiting.
pub fn Board.next_due(self) -> Moment? {
  claim every item: Item {
    if @has(item) and item.due_at() is some(at) { result is some(earliest) and earliest <= at }
  }

  first = @waiting.peek() else return @suspects.peek()?.at
  min(first.at, @suspects.peek()?.at else first.at)
}

// Hands the earliest waiting item to the caller if its time has come. With `suspects_last`, that's
// a suspect only if no other item is due. The caller has to `release` it.
pub fn Board.hold_due(edit self, now: Moment, suspects_last: Bool = false) -> Item? {
  claim (result is not none) == (old @next_due() is some(at) and at <= now)
  claim if result is some(item) {
    item.due_at() is some(at) and at <= now and (suspects_last or old @next_due() == at)
  } else {
    identical(self, old self)
  }

  claim every other: Item {
    if result is some(item)
        and (old self).has(other)
        and other.due_at() is some(other_at)
        and other_at <= now {
      if suspects_last and item.is_suspect != other.is_suspect {
        other.is_suspect
      } else {
        item.due_at() is some(at) and at <= other_at
      }
    }
  }

  claim if result is some(item) {
    not (old @held).has(item.id)
      and every id: Id { @held.has(id) == (id == item.id or (old @held).has(id)) }
  }

  claim every id: Id { @places_of(id) == (old self).places_of(id) }
  claim every item: Item { (old self).has(item) == (@has(item) or result == item) }

  earliest = try @next_due()
  if earliest > now { return none }
  latest_allowed = if suspects_last { now } else { earliest }
  entry = try if @waiting.peek() is some(first) and first.at <= latest_allowed {
    @waiting.pop(is_due_before)
  } else {
    @suspects.pop(is_due_before)
  }

  @held.add(entry.item.id)
  entry.item
}

pub fn Board.release(edit self, take item: Item) {
  require @held.has(item.id) and item.status is not :in_flight
  claim every id: Id { @held.has(id) == (id != old item.id and (old @held).has(id)) }
  claim every id: Id { @places_of(id) == (old self).places_of(id) }
  claim every other: Item { @has(other) == ((old self).has(other) or other == old item) }

  @held.swap_remove(item.id)
  if item.due_at() is some(at) {
    edit heap = if item.is_suspect { @suspects } else { @waiting }
    heap.push(Waiting { at, item }, is_due_before)
  } else {
    @finished.push(item)
  }
}

// Returns the items that no worker holds, in no particular order.
pub fn Board.unheld(self) -> List<Item> {
  claim every id: Id {
    result.count(item => item.id == id) + Int(@held.has(id)) == @places_of(id)
  }

  claim every item: Item { result.has(item) == @has(item) }

  @finished
    + @waiting.unordered().map(entry => entry.item)
    + @suspects.unordered().map(entry => entry.item)
}

// The board as the workers share it. This port is written out so that it can have a claim, which
// one that's made from Board wouldn't.
pub port Work {
  next_due() readonly -> Moment?

  hold_due(now: Moment, suspects_last: Bool) -> Item?
    claim if result is some(item) { item.due_at() is some(at) and at <= now }

  release(take item: Item)
  unheld() readonly -> List<Item>
}

pub shared data SharedBoard { board: Board }

pub SharedBoard is Work {
  fn next_due(self) -> Moment? { @board.next_due() }

  fn hold_due(edit self, now: Moment, suspects_last: Bool) -> Item? {
    @board.hold_due(now, suspects_last)
  }

  fn release(edit self, take item: Item) { @board.release(item) }
  fn unheld(self) -> List<Item> { @board.unheld() }
}
