import ./judge { Finding }
import ./model

// Makes a file with an empty header, call, trailer or unknown record for each of h, c, t and u. A
// capital is that record with a bad length inside, and x is a call that runs past the file's end.
fn file_of(outline: Str) -> List<u8> {
  concat([wire.batch_magic, outline.bytes.flat_map(letter => bytes_for(letter))])
}

fn bytes_for(letter: u8) -> List<u8> {
  if letter == 'x' { return [0, 0x02, 0, 0, 1, 0] }
  tags: [u16] = [0x01, 0x02, 0x03, 0x7f01]
  tag = tags["hctu".find(letter.lower_ascii()) else panic("a typo")]
  model.wrap(tag, if letter is 'A'..='Z' { "?" } else { "" })
}

fn outcome(outline: Str) -> Text {
  batch = read(file_of(outline)) catch fault {
    return "{fault.reason} {fault.path} at {fault.offset}"
  }

  if batch.bytes() == file_of(outline) { "{batch.calls.size} calls" } else { "changed" }
}

test outcome {
  "ht"   => "0 calls"
  "hcct" => "2 calls"
  ""     => "missing /header at 4"
  "h"    => "missing /trailer at 10"
  "hcc"  => "missing /trailer at 22"
  "t"    => "misplaced /trailer at 4"
  "cht"  => "misplaced /call[1] at 4"
  "hcht" => "misplaced /header[2] at 16"
  "htct" => "misplaced /trailer at 10"
  "hcut" => "misplaced /unknown_7f01 at 16"
  "hctu" => "misplaced /unknown_7f01 at 22"
  "hctt" => "misplaced /trailer[2] at 22"
  "htht" => "misplaced /header[2] at 16"
  "hucx" => "misplaced /unknown_7f01 at 10"
  "cCt"  => "misplaced /call[1] at 4"
  "hHct" => "misplaced /header[2] at 10"
  "hTc"  => "misplaced /trailer at 10"
  "hCut" => "bad_length /call[1] at 16"
  "htx"  => "bad_length /call[1] at 16"
}

test "zeros that pad a batch to a whole block are reported where they begin" {
  expect read(file_of("hct") + List.filled(512 - 22, u8(0))) fails Fault {
    reason: :misplaced,
    offset: 22,
    ..,
  }
}

fn refusal(file: [u8]) -> Finding? {
  _ = read(file) catch fault {
    return Finding { offset: fault.offset, reason: fault.reason.name }
  }

  none
}

test "every short outline gets the fault that the judge gives it" {
  (letters, longest) = each(("hctu", 6), ("hctuHCTUx", 4))
  var outlines: List<Text> = [""]
  for _ in 0..=longest {
    for outline in outlines {
      expect (outline, refusal(file_of(outline))) == (outline, judge.first_fault(file_of(outline)))
    }

    outlines = outlines.flat_map(outline => letters.char_list().map(letter => "{outline}{letter}"))
  }
}

// A further call is left out, since then it may be the trailer that came too soon.
test "a batch is never blamed for a record that's added after it" (seed: Int, content: List<u8>) {
  file = model.make(seed).file
  for tag in model.known_tags().filter(known => known != 0x02) + [0, 0x7f01] {
    expect refusal(file + model.wrap(u16(tag), model.wrap(0x7f01, content)))
      == Finding { offset: file.size, reason: "misplaced" }
  }
}

test "whatever bytes are added to a batch, its fault is where they begin" (
  seed: Int,
  tag: u8,
  content: List<u8>,
  rest: List<u8>,
) {
  if tag == 0x02 { return }  // As above, the trailer may be blamed for a further call.
  file = model.make(seed).file
  expect refusal(file + model.wrap(tag, content) + rest)?.offset == file.size
}
