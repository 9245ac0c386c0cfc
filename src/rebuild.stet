// Makes a batch of its own out of some of a batch's calls.
import ./batch { Batch }
import ./codes
import ./encoding
import ./fields
import ./layout
import ./renumbering { Renumbering }
import ./record { Record }
import ./totals { sum_over }

// Whether `part` is these calls, changed only in their codes, under a header and a trailer of their
// own.
pub spec fn is_made_of(part: Batch, header: Record, calls: [Record]) -> Bool {
  codes.each_differs_only_in_codes(calls, part.calls)
    and codes.each_points_to_the_same(calls, header, part.calls, part.header)
    and codes.each_differs_only_in_codes(codes.own_fields(header), codes.own_fields(part.header))
    and codes.has_no_spare_entries(part.header, part.calls)
    and totals.states_totals_of(part.trailer, part.calls)
}

// The new header has just the table entries that these calls use, whether good or bad. A code with
// no entry is numbered after those, so it still has none.
pub fn with_calls(header: Record, take calls: List<Record>) -> Batch {
  claim is_made_of(result, header, old calls)
  claim sum_over(result.calls, :amount) == sum_over(old calls, :amount)
  claim sum_over(result.calls, :tax_amount) == sum_over(old calls, :tax_amount)
  claim if batch.is_header(header) and batch.are_calls(old calls) { result.is_parsed() }

  used = Set.of(calls.flat_map(call => codes.all_in(call)))
  defined = header.children().filter_map(field => codes.defined_by(field))
  renumbering = Renumbering(defined.filter(code => used.has(code)) + used.keys())
  new_header = renumbering.apply_to_header(header)

  // Each call is replaced in turn, so that a large batch isn't held twice.
  for edit call in calls { call = renumbering.apply(call) }
  prove every i in 0..calls.size {
    codes.point_to_the_same((old calls)[i], header, calls[i], new_header)
  } by {
    renumbering.keeps_meanings((old calls)[i], header, calls[i], new_header)
  }

  proof {
    renumbering.leaves_no_spare_entries(old calls, calls, new_header)
    if batch.are_calls(old calls) { codes.all_stay_parsed(old calls, calls, layout.top_level) }
  }

  trailer = totals.of(calls).trailer()
  Batch { header: new_header, calls, trailer }
}

// Whether `part` is these calls and the original's header, unchanged. Its trailer has their totals,
// and then the misplaced records of the original's.
pub spec fn is_as_sent(part: Batch, original: Batch, calls: [Record]) -> Bool {
  part.header == original.header
    and part.calls == calls
    and part.trailer.body is :group(:trailer, stated)
    and stated.size >= 4
    and totals.are_totals_of(stated[..4], calls)
    and stated[4..]
      == original.trailer.children().filter(field => fields.is_misplaced(field, :trailer))
}

// Renumbers nothing, and drops no entry and nothing that's misplaced.
pub fn as_sent(take header: Record, take calls: List<Record>, old_trailer: Record) -> Batch {
  misplaced = old_trailer.children().filter(field => fields.is_misplaced(field, :trailer))
  trailer = record.group(:trailer, totals.of(calls).trailer().children() + misplaced)
  Batch { header, calls, trailer }
}

// A part is made of the same calls after it has been written and read again.
pub proof fn offsets_are_ignored(part: Batch, reread: Batch, header: Record, calls: [Record]) {
  require is_made_of(part, header, calls), part.is_like(reread)
  claim is_made_of(reread, header, calls)

  codes.all_alike_differ_only_in_codes(calls, part.calls, reread.calls)
  prove every i in 0..calls.size {
    codes.point_to_the_same(calls[i], header, reread.calls[i], reread.header)
  } by {
    codes.alike_point_to_the_same(
      calls[i],
      header,
      part.calls[i],
      part.header,
      reread.calls[i],
      reread.header,
    )
  }

  codes.alike_have_alike_own_fields(part.header.children(), reread.header.children())
  codes.alike_have_no_spare_entries(part.header, part.calls, reread.header, reread.calls)
  totals.alike_state_the_same(part.trailer, part.calls, reread.trailer, reread.calls)
}
