// Makes a batch of its own out of some of a batch's calls.
import ./batch { Batch }
import ./codes
import ./numbering { Numbering }
import ./record { Record }
import ./totals { sum_over }

// The new header has just the table entries that these calls use, whether good or bad. A code with
// no entry is numbered after those, so it still has none.
pub fn with_calls(header: Record, take calls: List<Record>) -> Batch {
  claim codes.each_differs_only_in_codes(old calls, result.calls)
  claim codes.each_points_to_the_same(old calls, header, result.calls, result.header)
  claim sum_over(result.calls, :amount) == sum_over(old calls, :amount)
  claim sum_over(result.calls, :tax_amount) == sum_over(old calls, :tax_amount)
  claim totals.states_totals_of(result.trailer, result.calls)

  used = Set.of(calls.flat_map(call => codes.all_in(call)))
  defined = header.children().filter_map(field => codes.defined_by(field))
  numbering = Numbering(defined.filter(code => used.has(code)) + used.keys())
  new_header = numbering.apply_to_header(header)

  // Each call is replaced in turn, so that a large batch isn't held twice.
  for edit call in calls { call = numbering.apply(call) }
  prove every i in 0..calls.size {
    codes.point_to_the_same((old calls)[i], header, calls[i], new_header)
  } by {
    numbering.keeps_meanings((old calls)[i], header, calls[i], new_header)
  }

  trailer = totals.of(calls).trailer()
  Batch { header: new_header, calls, trailer }
}
