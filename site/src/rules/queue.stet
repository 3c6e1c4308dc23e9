// The queue for a marsh's feeding places. As at a deli counter, each bird takes a numbered ticket,
// so a queue of thousands is only three numbers.
import ./marsh { Places }

pub type Queue { issued: Int = 0, pub readonly called: Int = 0, finished: Int = 0 }
  claim @called <= @issued

pub fn Queue.new() -> Queue { Queue {} }

// Returns the bird's ticket.
pub fn Queue.join(edit self) -> Int {
  // Nobody jumps the queue.
  claim not @has_called(result) and result == old @issued

  @issued += 1
  @issued - 1
}

pub fn Queue.has_called(self, ticket: Int) -> Bool { ticket < @called }

pub spec fn Queue.has_issued(self, ticket: Int) -> Bool { ticket < @issued }

pub spec fn Queue.has_called_all(self) -> Bool { @called == @issued }

pub fn Queue.waiting(self) -> Int { @issued - @called }

pub fn Queue.feeding(self) -> Int { @called - @finished }

// Calls the oldest tickets to the places that are free.
pub fn Queue.call_next(edit self, places: Places) {
  // No call is taken back, nobody is called without a place, and nobody waits while one is free.
  claim @called >= old @called and self == Queue { ..old self, called: @called }
  claim @called == old @called or @called - @finished <= places
  claim @called == @issued or @called - @finished >= places

  @called = min(@issued, max(@called, @finished + places))
}

// For a marsh that's been drained, where there's nothing left to wait for.
pub fn Queue.call_all(edit self) { @called = @issued }

// A bird that was called gives up its place.
pub fn Queue.leave(edit self) { @finished += 1 }

test "tickets are called in order, as places come free" {
  var queue = Queue()
  tickets = List.filled_by(4, _ => queue.join())
  queue.call_next(2)
  expect tickets.map(ticket => queue.has_called(ticket)) == [true, true, false, false]
  queue.leave()
  queue.call_next(2)
  expect tickets.map(ticket => queue.has_called(ticket)) == [true, true, true, false]
  expect queue.feeding() == 2 and queue.waiting() == 1
}
