// What the batches that were accepted earlier say about one new batch. It keeps nothing else of
// them, so it doesn't grow with their number.
import ./batch { Batch }
import ./fields
import ./record { Record }

data Carriers { sender: List<u8>, recipient: List<u8> }

pub type History {
  carriers: Carriers? = none,  // the new batch's, unless either is faulty
  sequence: Int? = none,       // the new batch's, unless it's faulty
  pub readonly batch_count: Int = 0,
  pub readonly has_sequence: Bool = false,
}

// A history in which no batch counts.
pub fn History.empty() -> History { History {} }

// A history of this batch, with no earlier batches yet.
pub fn History.new(batch: Batch) -> History {
  History {
    carriers: carriers_of(batch.header),
    sequence: fields.sound_number(batch.header, :sequence)?.value,
  }
}

// Adds a batch that has no faults but duplicate calls, if it has the same sender and recipient.
pub fn History.add(edit self, earlier: Batch) {
  if @carriers is none or carriers_of(earlier.header) != @carriers { return }
  sequence = fields.sound_number(earlier.header, :sequence)
    else panic("a batch with no faults has a sequence number")
  @batch_count += 1
  if sequence.value == @sequence { @has_sequence = true }
}

fn carriers_of(header: Record) -> Carriers? {
  Carriers {
    sender: try fields.sound_text(header, :sender),
    recipient: try fields.sound_text(header, :recipient),
  }
}
