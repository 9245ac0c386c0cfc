// Finds the batches and the calls that were already accepted.
part proofs/duplicates

import ./batch { Batch }
import ./booking { Booking, Identity, Side }
import ./calls
import ./fault { Fault }
import ./fields
import ./history { History }
import ./layout { Kind }
import ./record { Record }
import ./tables { Tables }

pub fn batch_fault(header: Record, history: History) -> Fault? {
  claim (result is not none) == history.has_sequence

  if not history.has_sequence { return none }
  sequence = fields.sound_number(header, :sequence) else panic("the history is this batch's")
  detail = "batch {sequence.value} was already accepted"
  Fault { reason: :duplicate_batch, path: "/header/sequence", offset: sequence.offset, detail }
}

// The side of a call's latest booking among these.
pub spec fn last_side(accepted: [Booking], identity: Identity) -> Side? {
  last = try accepted.last()
  if last.identity == identity {
    last.side
  } else {
    last_side(accepted[..accepted.size - 1], identity)
  }
}

// Whether a call was last accepted on the same side, going by its own batch and then the history.
pub spec fn repeats(booked: Booking, accepted: [Booking], history: History) -> Bool {
  (last_side(accepted, booked.identity) else history.last_side(booked.identity)) == booked.side
}

// What's accepted of a batch's first calls, if it isn't spoiled.
pub spec fn accepted_among(first_calls: [Record], header: Record, history: History) -> [Booking] {
  last = first_calls.last() else return []
  earlier = accepted_among(first_calls[..first_calls.size - 1], header, history)
  if calls.is_sound(last, header)
      and booking.made_by(last, header) is some(booked)
      and not repeats(booked, earlier, history) {
    earlier + [booked]
  } else {
    earlier
  }
}

pub spec fn is_duplicate(batch: Batch, index: Int, history: History) -> Bool {
  call = batch.calls.get(index) else return false
  calls.is_sound(call, batch.header)
    and booking.made_by(call, batch.header) is some(booked)
    and repeats(booked, accepted_among(batch.calls[..index], batch.header, history), history)
}

data Accepted { side: Side, index: Size }

// Gives a fault to each call that has no other, and was last accepted on the same side.
pub fn mark_calls(edit call_faults: List<List<Fault>>, batch: Batch, history: History) {
  require call_faults.size == batch.calls.size
  proved require every index, call in batch.calls {
    (call_faults[index].size == 0) == calls.is_sound(call, batch.header)
  }

  claim call_faults.size == batch.calls.size
  claim every index, faults in call_faults {
    faults.size
      == (old call_faults)[index].size + if is_duplicate(batch, index, history) { 1 } else { 0 }
  }

  tables = Tables(batch.header)
  var latest = Map<Identity, Accepted>()
  for index, call in batch.calls {
    invariant call_faults.size == batch.calls.size
    invariant every at, faults in call_faults {
      faults.size
        == (old call_faults)[at].size
          + if at < index and is_duplicate(batch, at, history) { 1 } else { 0 }
    }

    invariant every identity: Identity {
      latest.get(identity)?.side
        == last_side(accepted_among(batch.calls[..index], batch.header, history), identity)
    }

    if not call_faults[index].is_empty() { continue }
    booked = booking.of(call, tables) else panic("a call with no faults has all of its fields")
    if place_of_original(booked, latest, history) is some(place) {
      detail = "already {booked.side.participle} in {place}"
      call_faults[index].push(Fault {
        reason: :duplicate_call,
        path: path_of_call(index),
        offset: call.offset,
        detail,
      })
    } else {
      latest[booked.identity] = Accepted { side: booked.side, index }
    }
  }
}

// If a call is a duplicate, returns where it was accepted. Its own batch outranks the history.
fn place_of_original(booked: Booking, latest: Map<Identity, Accepted>, history: History) -> Text? {
  earlier = latest.get(booked.identity) else return "batch {try history.batch_that_has(booked)}"
  if earlier.side == booked.side { path_of_call(earlier.index) } else { none }
}

fn path_of_call(index: Size) -> Text { layout.path_step(Kind.call.tag, index) }
