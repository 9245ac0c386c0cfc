// Lists a file's records for a person to read.
import codec
import time
import ./layout { Kind }
import ./record { Record }

// Passes `add` a line for each record, with its offset, indented by its depth.
pub fn list_records<E>(records: [Record], add: fn([u8]) fails E, depth: Int = 0) fails E {
  for record in records {
    offset = "{record.offset}".pad_start(8)
    add("{offset}  {"  ".repeat(depth)}{layout.tag_name(record.tag())}{value_of(record)}\n")
    list_records(record.children(), add, depth + 1)
  }
}

fn value_of(record: Record) -> Text {
  match record.body {
    :group(_, _) => ""
    :number(kind, value) => " {value}{clock_reading(kind, value)}"
    :text(:original, bytes) => " ({bytes.size.with_noun("byte", "bytes")})"
    :text(_, bytes) => " {quoted(bytes)}"
    :raw(_, bytes) => " <{codec.hex(bytes)}>"
  }
}

fn clock_reading(kind: Kind, seconds: Int) -> Text {
  if kind is not :start | :cutoff or not 0 <= seconds <= layout.last_second { return "" }
  moment = Moment.from_seconds(seconds)
  " ({time.date(moment)} {time.time_of_day(moment)})"
}

// Escapes all but printable ASCII, since a batch is someone else's data.
pub fn quoted(bytes: [u8]) -> Text {
  var out = "\""
  for byte in bytes {
    if byte is ' '..='~' and byte is not '"' | '\\' {
      out.push(byte)
    } else {
      out.add("\\x{Int(byte).hex(2)}")
    }
  }

  out + "\""
}

expect quoted([27, 'a', '"', 0xff]) == `"\x1ba\x22\xff"`
expect clock_reading(:start, layout.last_second) == " (9999-12-31 23:59:59)"
expect clock_reading(:start, Int.max_value()) == ""
