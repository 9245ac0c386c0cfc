import ./record { raw }

// Makes a file with an empty header, call, trailer or unknown record for each of h, c, t and u.
fn file_of(outline: Str) -> List<u8> {
  tags: [u16] = [0x01, 0x02, 0x03, 0x7f01]
  records = outline.bytes.map(letter => raw(tags["hctu".find(letter) else panic("a typo")], []))
  wire.encode(records, wire.batch_magic)
}

fn outcome(outline: Str) -> Text {
  batch = read(file_of(outline)) catch fault {
    return "{fault.reason} {fault.path} at {fault.offset}"
  }

  if batch.bytes() == file_of(outline) { "{batch.calls.size} calls" } else { "changed" }
}

test outcome {
  "ht"   => "0 calls"
  "hcct" => "2 calls"
  ""     => "missing /header at 4"
  "h"    => "missing /trailer at 10"
  "hcc"  => "missing /trailer at 22"
  "t"    => "misplaced /trailer at 4"
  "cht"  => "misplaced /call[1] at 4"
  "hcht" => "misplaced /header[2] at 16"
  "htct" => "misplaced /trailer at 10"
  "hcut" => "misplaced /unknown_7f01 at 16"
  "hctu" => "misplaced /unknown_7f01 at 22"
  "hctt" => "misplaced /trailer[2] at 22"
  "htht" => "misplaced /header[2] at 16"
}
