// Reads a batch's sequence number, and sets it.
part proofs/sequencing

import ./batch { Batch }
import ./codes { Code }
import ./fields
import ./layout { Kind }
import ./rebuild { is_made_of }
import ./record { Record }

pub type Sequence = Int where 1 <= it <= 2_147_483_647

pub spec fn sequence_of(batch: Batch) -> Sequence? {
  Sequence.of(try fields.number_in(batch.header.children(), :sequence))
}

// Returns none if the field is missing or faulty.
pub fn of(batch: Batch) -> Sequence? {
  claim result == sequence_of(batch)

  Sequence.of((try fields.sound_number(batch.header, :sequence)).value)
}

// The header that an accepted batch is made from, with `--sequence` or without.
pub spec fn with_sequence(header: Record, sequence: Sequence?) -> Record {
  number = sequence else return header
  Record { body: :group(:header, all_with_sequence(header.children(), number)) }
}

spec fn all_with_sequence(own: [Record], sequence: Sequence) -> [Record] {
  own.map(field => match field.body {
    :number(:sequence, _) => Record { body: :number(:sequence, sequence) }
    else => field
  })
}

// Returns a header with this number in its sequence field, and nothing else changed.
pub fn set_in(header: Record, sequence: Sequence) -> Record {
  claim result == with_sequence(header, sequence)

  record.group(:header, header.children().map(field => {
    if field.body is :number(:sequence, _) { record.number(:sequence, sequence) } else { field }
  }))
}
