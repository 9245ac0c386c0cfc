// A batch's sequence number, and the note that keeps the partner's when it has been replaced.

pub type Sequence = Int where 1 <= it <= 2_147_483_647

pub fn read_note(note: [u8]) -> Sequence? { Sequence.of(try note.trim().parse_digits(10)) }

test read_note {
  "41\n"         => 41
  "2147483647"   => 2_147_483_647
  "2147483648\n" => none
  "0\n"          => none
  "-1\n"         => none
  "4 1\n"        => none
  ""             => none
}
