// Which call a record is about, and whether it bills that call or credits it.
import ./calls
import ./fields
import ./record { Record }
import ./tables { Tables }
import ./totals

// Two calls are the same call just if these are equal.
pub data Identity { subscriber: List<u8>, start_utc: Int, duration: Int }

pub table Side | participle: Str {
  bill         | "billed"
  credit       | "credited"
}

pub data Booking { identity: Identity, side: Side }

// Returns none if a field that it needs is faulty.
pub fn of(call: Record, tables: Tables) -> Booking? {
  subscriber = try fields.sound_text(call, :subscriber)
  start = try fields.sound_number(call, :start)
  minutes = try calls.value_for(call, :time_offsets, tables)
  duration = try fields.sound_number(call, :duration)
  Booking {
    identity: Identity {
      subscriber,
      start_utc: start.value - 60 * minutes,
      duration: duration.value,
    },
    side: if totals.add_up(call.children(), :amount) < 0 { :credit } else { :bill },
  }
}
