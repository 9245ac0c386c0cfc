// Why the calls that are accepted have no duplicates among them.
part of duplicates

// Whether each call's bills and credits take turns.
pub spec fn take_turns(accepted: [Booking]) -> Bool {
  last = accepted.last() else return true
  earlier = accepted[..accepted.size - 1]
  take_turns(earlier) and last_side(earlier, last.identity) != last.side
}

pub proof fn accepted_take_turns(first_calls: [Record], header: Record, history: History) {
  claim take_turns(accepted_among(first_calls, header, history))

  if first_calls.size > 0 {
    accepted_take_turns(first_calls[..first_calls.size - 1], header, history)
  }
}

pub proof fn none_if_they_take_turns(batch: Batch, count: Int, history: History) {
  require 0 <= count <= batch.calls.size, history.counted.size == 0
  require every call in batch.calls { calls.is_sound(call, batch.header) }
  require take_turns(booking.all_in(batch.calls[..count], batch.header))
  claim accepted_among(batch.calls[..count], batch.header, history)
    == booking.all_in(batch.calls[..count], batch.header)
  claim every index in 0..count { not is_duplicate(batch, index, history) }

  if count > 0 { none_if_they_take_turns(batch, count - 1, history) }
}

pub proof fn last_side_was_booked(accepted: [Booking], booked: Booking) {
  claim if last_side(accepted, booked.identity) == booked.side { accepted.has(booked) }

  if accepted.size > 0 { last_side_was_booked(accepted[..accepted.size - 1], booked) }
}
