// The queue for a marsh's feeding places. As at a deli counter, each bird takes a numbered ticket,
// so a queue of thousands is only three numbers, and any tickets that were given up before their
// turn.
import ./marsh { Places }

pub type Queue {
  issued: Int = 0,
  pub readonly called: Int = 0,
  finished: Int = 0,
  given_up: Set<Int> = Set(),
}
  claim @called <= @issued

pub fn Queue.new() -> Queue { Queue {} }

// Returns the bird's ticket.
pub fn Queue.join(edit self) -> Int {
  // Nobody jumps the queue.
  claim not @has_called(result) and result == old @issued

  @issued += 1
  @issued - 1
}

pub fn Queue.has_called(self, ticket: Int) -> Bool { ticket < @called }

pub spec fn Queue.has_issued(self, ticket: Int) -> Bool { ticket < @issued }

pub spec fn Queue.has_called_all(self) -> Bool { @called == @issued }

pub fn Queue.waiting(self) -> Int { @issued - @called - @given_up.size }

pub fn Queue.feeding(self) -> Int { @called - @finished }

// Calls the oldest tickets to the places that are free.
pub fn Queue.call_next(edit self, places: Places) {
  // No call is taken back, nobody is called without a place, and nobody waits while one is free.
  claim @called >= old @called and @issued == old @issued
  claim @called == old @called or @called - @finished <= places
  claim @called == @issued or @called - @finished >= places

  // A place is only passed on if its ticket was given up.
  claim @finished + @given_up.size == old @finished + old @given_up.size

  while @called < @issued and @feeding() < places {
    if @given_up.swap_remove(@called) { @finished += 1 }
    @called += 1
  }
}

// For a marsh that's been drained, where there's nothing left to wait for.
pub fn Queue.call_all(edit self) {
  @called = @issued
  @finished += replace(edit @given_up, Set()).size
}

// A bird leaves before it's called.
pub fn Queue.give_up(edit self, ticket: Int) { @given_up.add(ticket) }

// A bird that was called gives up its place.
pub fn Queue.leave(edit self) { @finished += 1 }

test "tickets are called in order, as places come free" {
  var queue = Queue()
  tickets = List.filled_by(4, _ => queue.join())
  queue.call_next(2)
  expect tickets.map(ticket => queue.has_called(ticket)) == [true, true, false, false]
  queue.leave()
  queue.call_next(2)
  expect tickets.map(ticket => queue.has_called(ticket)) == [true, true, true, false]
  expect queue.feeding() == 2 and queue.waiting() == 1
}

test "a ticket that's given up takes no place, and the others keep their order" {
  var queue = Queue()
  tickets = List.filled_by(5, _ => queue.join())
  for at in [1, 4] { queue.give_up(tickets[at]) }
  queue.call_next(2)
  expect queue.has_called(tickets[2]) and not queue.has_called(tickets[3])
  expect queue.feeding() == 2 and queue.waiting() == 1
  queue.call_all()
  expect queue.feeding() == 3 and queue.waiting() == 0
}
