// Finds the batches and the calls that were already accepted.
import ./batch { Batch }
import ./booking { Booking, Identity, Side }
import ./fault { Fault }
import ./fields
import ./history { History }
import ./record { Record }
import ./layout { Kind }
import ./tables { Tables }

pub fn batch_fault(header: Record, history: History) -> Fault? {
  if not history.has_sequence { return none }
  sequence = fields.sound_number(header, :sequence) else panic("the history is this batch's")
  detail = "batch {sequence.value} was already accepted"
  Fault { reason: :duplicate_batch, path: "/header/sequence", offset: sequence.offset, detail }
}

data Accepted { side: Side, index: Size }

// Gives a fault to each call that has no other, and was last accepted on the same side.
pub fn mark_calls(edit call_faults: List<List<Fault>>, batch: Batch, history: History) {
  require call_faults.size == batch.calls.size
  claim call_faults.size == batch.calls.size

  tables = Tables(batch.header)
  var latest = Map<Identity, Accepted>()
  for index, call in batch.calls {
    if not call_faults[index].is_empty() { continue }
    booked = booking.of(call, tables) else panic("a call with no faults has all of its fields")
    if place_of_original(booked, latest, history) is some(place) {
      detail = "already {booked.side.participle} in {place}"
      call_faults[index].push(Fault {
        reason: :duplicate_call,
        path: path_of_call(index),
        offset: call.offset,
        detail,
      })
    } else {
      latest[booked.identity] = Accepted { side: booked.side, index }
    }
  }
}

// If a call is a duplicate, returns where it was accepted. Its own batch outranks the history.
fn place_of_original(booked: Booking, latest: Map<Identity, Accepted>, history: History) -> Text? {
  earlier = latest.get(booked.identity) else return "batch {try history.batch_that_has(booked)}"
  if earlier.side == booked.side { path_of_call(earlier.index) } else { none }
}

fn path_of_call(index: Size) -> Text { layout.path_step(Kind.call.tag, index) }
