// Makes a batch of its own out of some of a batch's calls.
import ./batch { Batch }
import ./codes { Code }
import ./numbering { Numbering }
import ./record { Record }
import ./totals { sum_over }

// The new header has just the table entries that these calls use, whether good or bad. A code with
// no entry is numbered after those, so it still has none.
pub fn with_calls(header: Record, take calls: List<Record>) -> Batch {
  claim codes.each_differs_only_in_codes(old calls, result.calls)
  claim sum_over(result.calls, :amount) == sum_over(old calls, :amount)
  claim sum_over(result.calls, :tax_amount) == sum_over(old calls, :tax_amount)
  claim totals.states_totals_of(result.trailer, result.calls)

  used = Set.of(calls.flat_map(call => codes.all_in(call)))
  kept = record.group(:header, header.children().filter(field => is_kept(field, used)))
  numbering = Numbering(codes.all_in(kept) + used.keys())

  // Each call is replaced in turn, so that a large batch isn't held twice.
  for edit call in calls { call = numbering.apply(call) }
  trailer = totals.of(calls).trailer()
  Batch { header: numbering.apply(kept), calls, trailer }
}

fn is_kept(field: Record, used: Set<Code>) -> Bool {
  not codes.is_entry(field) or (codes.defined_by(field) is some(code) and used.has(code))
}
