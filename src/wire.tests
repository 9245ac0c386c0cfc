import codec
import ./record { group, number, raw, text }

fn batch_of(hex: Str) -> List<u8> {
  concat(["RBAT", codec.from_hex(hex.replace(" ", "")) else panic("that's hex")])
}

// Returns where and why a batch with these bytes after its magic can't be read.
fn refusal(hex: Str) -> Text {
  _ = decode(batch_of(hex), batch_magic) catch fault {
    return "{fault.path} at {fault.offset}: {fault.detail}"
  }

  "readable"
}

test "records are written as FORMAT.md says, and read back with their offsets" {
  call = group(:call, [
    number(:duration, -2),
    number(:start, 258),
    text(:subscriber, "12"),
    raw(0x7f01, [9]),
  ])
  file = batch_of(
    "0002 00000027  0052 00000004 fffffffe  0051 00000008 0000000000000102"
      + "0050 00000002 3132  7f01 00000001 09"
  )
  expect encode([call], batch_magic) == file

  fields = decode(file, batch_magic)[0].children()
  expect fields.map(field => field.body) == call.children().map(field => field.body)
  expect fields.map(field => field.offset) == [10, 20, 34, 42]
}

test "a misplaced record and a number of the wrong size aren't looked into" {
  fields =
    decode(batch_of("0002 0000000e  0002 00000001 ff  0052 00000001 07"), batch_magic)[0].children()
  expect fields.map(field => field.body) == [:raw(0x02, [0xff]), :raw(0x52, [7])]
}

test refusal {
  ""                                => "readable"
  "0002 00"                         => "/ at 4: a tag and a length need 6 bytes, with only 3 left"
  "0001 ffffffff 00"                => "/header at 4: states a length of 4294967295, with only 1 left"
  "0002 00000000  0002 00000001 00" => "/call[2] at 16: a tag and a length need 6 bytes, with only 1 left"
  "0002 0000000c  0060 00000006  0062 00000004  0003 00000000" => "/call[1]/charge[1]/amount at 16: states a length of 4, with only 0 left"
}

test "a file with another beginning is refused" {
  expect decode(each("", "RBA", "RRET"), batch_magic) fails Fault { reason: :not_a_batch, .. }
}

test "every number comes back as it was" (small: i32, large: Int) {
  call = group(:call, [number(:duration, small), number(:start, large)])
  fields = decode(encode([call], batch_magic), batch_magic)[0].children()
  expect fields.map(field => field.body) == [:number(:duration, small), :number(:start, large)]
}

test "whatever can be read is written back byte for byte" (fields: List<(Kind, List<u8>)>) {
  file = encode([group(:call, fields.map(((kind, bytes)) => raw(kind.tag, bytes)))], batch_magic)
  records = decode(file, batch_magic) catch fault {
    expect fault.reason == :bad_length and fields.any(((kind, _)) => kind == :charge)
    return
  }

  expect encode(records, batch_magic) == file
}
