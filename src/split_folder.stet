// The three files in a split's folder. `split` saves them, and the history reads the first two.
import ./sequencing { Sequence }

pub const accepted_name = "accepted.rbat"
pub const sent_sequence_name = "sent_sequence.txt"
pub const returned_name = "returned.rret"

// sent_sequence.txt keeps the partner's number for the batch, since accepted.rbat may have mine.
pub fn format_sent_sequence(sent_sequence: Sequence) -> Text { "{sent_sequence}\n" }

pub fn parse_sent_sequence(file: [u8]) -> Sequence? {
  Sequence.of(try file.trim().parse_digits(10))
}

test parse_sent_sequence {
  "41\n"         => 41
  "2147483647"   => 2_147_483_647
  "2147483648\n" => none
  "0\n"          => none
  "-1\n"         => none
  "4 1\n"        => none
  ""             => none
}
