// Makes a batch of its own out of some of a batch's calls.
import ./batch { Batch }
import ./codes { Code }
import ./numbering { Numbering }
import ./record { Record }
import ./totals

// The new header has just the table entries that these calls use, whether good or bad. A code with
// no entry is numbered after those, so it still has none.
pub fn with_calls(header: Record, calls: [Record]) -> Batch {
  used = Set.of(calls.flat_map(call => codes.all_in(call)))
  kept = record.group(:header, header.children().filter(field => is_kept(field, used)))
  numbering = Numbering(codes.all_in(kept) + used.keys())
  renumbered = calls.map(call => numbering.apply(call))
  trailer = totals.of(renumbered).trailer()
  Batch { header: numbering.apply(kept), calls: renumbered, trailer }
}

fn is_kept(field: Record, used: Set<Code>) -> Bool {
  not codes.is_entry(field) or (codes.defined_by(field) is some(code) and used.has(code))
}
