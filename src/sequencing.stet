// A batch's sequence number, and the note that keeps the partner's beside the accepted batch.
part proofs/sequencing

import ./batch { Batch }
import ./codes { Code }
import ./fields
import ./layout { Kind }
import ./rebuild { is_made_of }
import ./record { Record }

pub type Sequence = Int where 1 <= it <= 2_147_483_647

// The header that an accepted batch is made from, with `--sequence` or without.
pub spec fn with_sequence(header: Record, sequence: Sequence?) -> Record {
  number = sequence else return header
  Record { body: :group(:header, all_with_sequence(header.children(), number)) }
}

spec fn all_with_sequence(own: [Record], sequence: Sequence) -> [Record] {
  own.map(field => match field.body {
    :number(:sequence, _) => Record { body: :number(:sequence, sequence) }
    else => field
  })
}

// Returns a header with this number in its sequence field, and nothing else changed.
pub fn set_in(header: Record, sequence: Sequence) -> Record {
  claim result == with_sequence(header, sequence)

  record.group(:header, header.children().map(field => {
    if field.body is :number(:sequence, _) { record.number(:sequence, sequence) } else { field }
  }))
}

pub fn note_of(sent_as: Int) -> Text { "{sent_as}\n" }

pub fn read_note(note: [u8]) -> Sequence? { Sequence.of(try note.trim().parse_digits(10)) }

test read_note {
  "41\n"         => 41
  "2147483647"   => 2_147_483_647
  "2147483648\n" => none
  "0\n"          => none
  "-1\n"         => none
  "4 1\n"        => none
  ""             => none
}
