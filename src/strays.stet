// A stray is a misplaced record, or a code of the wrong size. It isn't read, so a code that it
// holds can't be given a new number.
part proofs/strays

import ./batch { Batch }
import ./codes
import ./encoding
import ./fields
import ./layout { Kind }
import ./record { Body, Record }
import ./totals

// The tag and the bytes of each stray in these records, at any depth and in their order.
pub spec fn all_in(records: [Record]) -> [Body] { records.flat_map(record => inside(record)) }

spec fn inside(record: Record) -> [Body] {
  :group(kind, children) = record.body else return []
  children.flat_map(child => if is_stray(child, kind) { [child.body] } else { inside(child) })
}

pub fn are_in(batch: Batch) -> Bool {
  claim result == (all_in(batch.records()).size > 0)

  are_inside(batch.header) or batch.calls.any(call => are_inside(call)) or are_inside(batch.trailer)
}

fn are_inside(record: Record) -> Bool {
  claim result == (inside(record).size > 0)

  :group(kind, children) = record.body else return false
  children.any(child => is_stray(child, kind) or are_inside(child))
}

fn is_stray(field: Record, parent: Kind) -> Bool {
  :raw(tag, _) = field.body else return false
  kind = layout.find(Kind.all, tag) else return false
  fields.is_misplaced(field, parent) or codes.table_of(kind) is not none
}
