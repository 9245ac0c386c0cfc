// Which call a record is about, and whether it bills that call or credits it.
import ./calls
import ./codes
import ./encoding
import ./fields
import ./layout
import ./record { Record }
import ./tables { Tables }
import ./totals

// Two calls are the same call just if these are equal.
pub data Identity { subscriber: List<u8>, start_utc: Int, duration: Int }

pub table Side | participle: Str {
  bill         | "billed"
  credit       | "credited"
}

pub data Booking { identity: Identity, side: Side }

// What a call books, in a batch with this header.
pub spec fn made_by(call: Record, header: Record) -> Booking? {
  subscriber = try fields.text_in(call.children(), :subscriber)
  start = try fields.number_in(call.children(), :start)
  minutes = try calls.value_of_code(call, :time_offsets, header)
  duration = try fields.number_in(call.children(), :duration)
  Booking {
    identity: Identity { subscriber, start_utc: start - 60 * minutes, duration },
    side: if totals.sum_over(call.children(), :amount) >= 0 { :bill } else { :credit },
  }
}

pub spec fn all_in(all_calls: [Record], header: Record) -> [Booking] {
  all_calls.filter_map(call => made_by(call, header))
}

pub spec fn times_among(bookings: [Booking], identity: Identity, side: Side) -> Int {
  bookings.count(booked => booked == Booking { identity, side })
}

// Returns none if a field that it needs is faulty.
pub fn of(call: Record, tables: Tables) -> Booking? {
  claim result == made_by(call, tables.header)

  subscriber = try fields.sound_text(call, :subscriber)
  start = try fields.sound_number(call, :start)
  minutes = try calls.value_for(call, :time_offsets, tables)
  duration = try fields.sound_number(call, :duration)
  Booking {
    identity: Identity {
      subscriber,
      start_utc: start.value - 60 * minutes,
      duration: duration.value,
    },
    side: if totals.add_up(call.children(), :amount) < 0 { :credit } else { :bill },
  }
}

// Renumbering a sound call changes neither which call it is, nor its side.
pub proof fn is_kept(before: Record, old_header: Record, after: Record, new_header: Record) {
  require calls.is_sound(before, old_header), codes.differ_only_in_codes(before, after)
  require codes.point_to_the_same(before, old_header, after, new_header)
  require calls.is_sound(after, new_header),
    after.is_group(:call),
    encoding.is_parsed(after, layout.top_level)
  claim made_by(after, new_header) == made_by(before, old_header)

  fields.text_follows(before.children(), after.children(), :subscriber)
  fields.number_follows(before.children(), after.children(), :start)
  fields.number_follows(before.children(), after.children(), :duration)
  calls.offset_follows(before, old_header, after, new_header)
  totals.amounts_follow(before, after)
}

// Every sound call has a booking, so none escapes being compared with the others.
pub proof fn is_made_by_every_sound_call(call: Record, header: Record, cutoff: Int) {
  require call.is_group(:call), encoding.is_parsed(call, layout.top_level)
  require calls.is_sound(call, header), fields.number_in(header.children(), :cutoff) == cutoff
  claim made_by(call, header) is not none

  calls.no_rule_is_skipped(call, header, cutoff)
  fields.has_its_text(call.children(), :call, :subscriber)
  fields.has_its_number(call.children(), :call, :duration)
}
