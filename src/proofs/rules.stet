// Why the rules hold of a split's files.
part of rules

proof fn returned_calls_are_counted(all_calls: [Record], report: Report) {
  require all_calls.size <= report.call_faults.size
  claim calls_where(all_calls, report, true).size == returns.returned_among(report, all_calls.size)

  if all_calls.size > 0 {
    returned_calls_are_counted(all_calls[..all_calls.size - 1], report)
  }
}

proof fn return_file_reads_back(file: [u8], returned: Batch, report: Report, kind: Kind) {
  require returned.is_parsed()
  require encoding.spells(file, wire.return_magic.bytes, returns.records_of(returned, report))
  claim wire.decode(file, wire.return_magic) never fails
  claim if wire.decode(file, wire.return_magic) returns found {
    sum_over(calls_among(found), kind) == sum_over(returned.calls, kind)
  }

  spec records = returns.records_of(returned, report)
  returns.notices_are_parsed(report)
  wire.reads_back(file, wire.return_magic, records)
  only_the_calls_are_calls(returned, returns.notices(report))
  if wire.decode(file, wire.return_magic) returns found {
    alike_have_alike_calls(records, found)
    totals.all_alike_have_the_same_sum(returned.calls, calls_among(found), kind)
  }
}

proof fn only_the_calls_are_calls(returned: Batch, notices: [Record]) {
  require returned.has_outline(), every notice in notices { notice.is_group(:fault) }
  claim calls_among([returned.header] + notices + returned.calls + [returned.trailer])
    == returned.calls
}

proof fn alike_have_alike_calls(first: [Record], second: [Record]) {
  require are_alike(first, second)
  claim are_alike(calls_among(first), calls_among(second))

  if first.size > 0 {
    last = first.size - 1
    alike_have_alike_calls(first[..last], second[..last])
  }
}

// ## Why no stray is lost

proof fn what_was_sent_reads_back(part: Batch, original: Batch, report: Report, found: [Record]) {
  require original.is_parsed(), report.call_faults.size == original.calls.size
  require every index, call in original.calls {
    if report.call_faults[index].size == 0 { calls.is_sound(call, original.header) }
  }

  require is_as_sent(part, original, calls_where(original.calls, report, true))
  require are_alike(returns.records_of(part, report), found)
  claim keeps_what_was_sent(found, original, report)

  spec written = returns.records_of(part, report)
  returns.notices_are_parsed(report)
  only_the_calls_are_calls(part, returns.notices(report))
  alike_have_alike_calls(written, found)

  strays.all_alike_have_the_same(written, found)
  strays.plain_fields_are_none(returns.notices(report))
  calls_with_strays_are_returned(original.calls, original.header, report)
  strays.trailer_keeps_its_own(original.trailer, part.trailer, part.calls)
}

proof fn calls_with_strays_are_returned(all_calls: [Record], header: Record, report: Report) {
  require all_calls.size <= report.call_faults.size
  require every index, call in all_calls {
    if report.call_faults[index].size == 0 { calls.is_sound(call, header) }
  }

  claim strays.all_in(calls_where(all_calls, report, true)) == strays.all_in(all_calls)

  if all_calls.size > 0 {
    last = all_calls.size - 1
    calls_with_strays_are_returned(all_calls[..last], header, report)
    if report.call_faults[last].size == 0 { strays.sound_record_has_none(all_calls[last]) }
  }
}

// ## Why the accepted batch has no faults

proof fn only_sound_calls_are_accepted(all_calls: [Record], header: Record, report: Report) {
  require all_calls.size <= report.call_faults.size
  require every index, call in all_calls {
    if report.call_faults[index].size == 0 { calls.is_sound(call, header) }
  }

  claim every call in calls_where(all_calls, report, false) { calls.is_sound(call, header) }

  if all_calls.size > 0 {
    only_sound_calls_are_accepted(all_calls[..all_calls.size - 1], header, report)
  }
}

proof fn number_changes_no_verdict(header: Record, kept: [Record], sequence: Sequence?) {
  require header.is_group(:header), fields.is_sound(header)
  require every call in kept { calls.is_sound(call, header) }

  spec after = with_sequence(header, sequence)
  claim after.is_group(:header) and fields.is_sound(after)
  claim every call in kept { calls.is_sound(call, after) }
  claim booking.all_in(kept, after) == booking.all_in(kept, header)

  sequencing.stays_sound(header, sequence)
  sequencing.keeps_entries(header, sequence)
  sequencing.keeps_field(header, sequence, :cutoff)
  prove every call in kept {
    calls.is_sound(call, after) and booking.made_by(call, after) == booking.made_by(call, header)
  } by {
    calls.only_entries_and_cutoff_matter(call, header, after)
  }
}

proof fn sound_calls_make_a_sound_batch(part: Batch, header: Record, kept: [Record]) {
  require is_made_of(part, header, kept), part.is_parsed()
  require header.is_group(:header), fields.is_sound(header)
  require every call in kept { calls.is_sound(call, header) }
  claim check.is_usable(part)
  claim every call in part.calls { calls.is_sound(call, part.header) }
  claim check.has_sound_entries(part.header)

  header_stays_sound(header, part.header)
  true_trailer_is_right(part.trailer, part.calls)
  prove every i in 0..kept.size { calls.is_sound(part.calls[i], part.header) } by {
    calls.stays_sound(kept[i], header, part.calls[i], part.header)
  }

  used_entries_are_sound(part.header, part.calls)
}

proof fn header_stays_sound(before: Record, after: Record) {
  require before.is_group(:header), after.is_group(:header), fields.is_sound(before)
  require codes.each_differs_only_in_codes(codes.own_fields(before), codes.own_fields(after))
  claim fields.is_sound(after)
  claim fields.number_in(after.children(), :cutoff) == fields.number_in(before.children(), :cutoff)

  fields.entries_are_ignored(before)
  fields.entries_are_ignored(after)
  fields.soundness_follows(codes.own_fields(before), codes.own_fields(after), :header)
  fields.number_follows(codes.own_fields(before), codes.own_fields(after), :cutoff)
}

proof fn true_trailer_is_right(trailer: Record, all_calls: [Record]) {
  require totals.states_totals_of(trailer, all_calls)
  claim check.is_right_trailer(trailer, all_calls)
}

proof fn used_entries_are_sound(header: Record, all_calls: [Record]) {
  require batch.is_header(header), codes.has_no_spare_entries(header, all_calls)
  require every call in all_calls { calls.is_sound(call, header) }
  claim every entry in header.children() { tables.is_sound_entry(entry, header) }

  prove every entry in header.children() { tables.is_sound_entry(entry, header) } by {
    if codes.defined_by(entry) is some(code) {
      prove every call in all_calls {
        if codes.is_used_in(call, code) { tables.meaning_in(header, code) is :good(_) }
      } by {
        calls.its_codes_are_good(call, header, code)
      }
    }
  }
}

// ## Why the accepted file books just what wasn't a duplicate

proof fn the_accepted_file_has_what_was_booked(file: [u8], history: History, sequence: Sequence?) {
  claim if batch.read(file) returns original
      and split.run(file, history, sequence) returns outcome
      and outcome.accepted is some(passed_on)
      and batch.read(passed_on.file) returns accepted {
    booking.all_in(accepted.calls, accepted.header)
      == duplicates.accepted_among(original.calls, original.header, history)
  }

  the_accepted_file_reads_back(file, history, sequence)
  if batch.read(file) returns original
      and split.run(file, history, sequence) returns outcome
      and outcome.accepted is some(passed_on)
      and batch.read(passed_on.file) returns accepted {
    spec kept = calls_where(original.calls, outcome.report, false)
    only_sound_calls_are_accepted(original.calls, original.header, outcome.report)
    kept_calls_are_booked(original, original.calls.size, outcome.report, history)
    number_changes_no_verdict(original.header, kept, sequence)
    bookings_are_kept(accepted, with_sequence(original.header, sequence), kept)
  }
}

proof fn kept_calls_are_booked(original: Batch, count: Int, report: Report, history: History) {
  require 0 <= count <= original.calls.size,
    report.judges(original, history),
    report.batch_faults.size == 0
  claim booking.all_in(calls_where(original.calls[..count], report, false), original.header)
    == duplicates.accepted_among(original.calls[..count], original.header, history)

  if count > 0 { kept_calls_are_booked(original, count - 1, report, history) }
}

proof fn bookings_are_kept(part: Batch, header: Record, kept: [Record]) {
  require is_made_of(part, header, kept), part.is_parsed()
  require header.is_group(:header), fields.is_sound(header)
  require every call in kept { calls.is_sound(call, header) }
  claim booking.all_in(part.calls, part.header) == booking.all_in(kept, header)

  sound_calls_make_a_sound_batch(part, header, kept)
  prove every i in 0..kept.size {
    booking.made_by(part.calls[i], part.header) == booking.made_by(kept[i], header)
  } by {
    booking.is_kept(kept[i], header, part.calls[i], part.header)
  }
}

// ## Why nothing is paid for twice

proof fn keeps_its_name(original: Batch, accepted: Batch, sequence: Sequence?) {
  require original.is_parsed(), check.is_usable(original)

  spec header = with_sequence(original.header, sequence)

  require codes.each_differs_only_in_codes(
    codes.own_fields(header),
    codes.own_fields(accepted.header),
  )

  claim have_same_carriers(original, accepted)
  claim sequence_of(original) is not none
    and sequence_of(accepted) == (sequence else sequence_of(original))

  // A header that's sound has all three, and rebuilding it keeps them.
  fields.has_its_text(original.header.children(), :header, :recipient)
  fields.has_its_text(original.header.children(), :header, :sender)
  fields.has_its_number(original.header.children(), :header, :sequence)
  sequencing.keeps_field(original.header, sequence, :sender)
  sequencing.keeps_field(original.header, sequence, :recipient)
  if sequence is some(number) { sequencing.has_the_number(original.header, number) }
  fields.own_field_follows(header, accepted.header, :sender)
  fields.own_field_follows(header, accepted.header, :recipient)
  fields.own_field_follows(header, accepted.header, :sequence)
}

proof fn is_paid_once_at_most(original: Batch, count: Int, history: History, identity: Identity) {
  require 0 <= count <= original.calls.size, history.is_of(original)
  require times_paid(history.counted, identity) <= 1

  spec accepted = duplicates.accepted_among(original.calls[..count], original.header, history)
  spec bill = Booking { identity, side: :bill }
  spec paid = times_paid(history.counted, identity)
    + booking.times_among(accepted, identity, :bill)
    - booking.times_among(accepted, identity, :credit)

  claim paid <= 1

  // Whenever another bill would be accepted, there's room for it.
  claim if booking.all_in(original.calls, original.header).has(bill)
      and not duplicates.repeats(bill, accepted, history) {
    paid <= 0
  }

  if count > 0 { is_paid_once_at_most(original, count - 1, history, identity) }
}

// ## Why no entry spoils a batch

proof fn own_fields_are_parsed(original: Batch, changed: Batch) {
  require original.is_parsed(), differ_only_in_entries(original, changed)
  claim every field in changed.header.children() {
    codes.is_entry(field) or encoding.is_parsed(field, layout.members(:header))
  }
}

proof fn any_entries_are_readable(original: Batch, changed: Batch, file: [u8]) {
  require original.is_parsed(),
    differ_only_in_entries(original, changed),
    changed.is_written_as(file)
  claim batch.is_readable_as(file, changed)

  spec members = layout.members(:header)
  prove every field in changed.header.children() {
    encoding.is_readable_content(field.tag(), encoding.content_of(field), members)
  } by {
    if not codes.is_entry(field) { encoding.parsed_is_readable(field, members) }
  }

  encoding.list_is_readable(changed.header.children(), members)

  encoding.list_is_readable(changed.records(), layout.top_level)
}

spec fn are_alike_but_for_entries(first: Batch, second: Batch) -> Bool {
  are_alike(codes.own_fields(first.header), codes.own_fields(second.header))
    and are_alike(first.calls, second.calls)
    and is_alike(first.trailer, second.trailer)
}

proof fn all_but_the_entries_read_back(original: Batch, changed: Batch, file: [u8], found: Batch) {
  require original.is_parsed(),
    differ_only_in_entries(original, changed),
    changed.is_written_as(file)
  require found.is_parsed(), found.is_written_as(file)
  claim are_alike_but_for_entries(original, found)

  encoding.cuts_agree(changed.records(), found.records())
  prove every i in 0..changed.calls.size { is_alike(changed.calls[i], found.calls[i]) } by {
    encoding.readings_agree(changed.calls[i], found.calls[i], layout.top_level)
  }

  // The trailer has the same bytes, as each call has.
  encoding.readings_agree(changed.trailer, found.trailer, layout.top_level)

  // The two headers have the same bytes too, but only their own fields have to be read alike.
  prove changed.records()[0] == changed.header and found.records()[0] == found.header
  own_fields_are_parsed(original, changed)
  encoding.cuts_agree(changed.header.children(), found.header.children())
  own_fields_read_back(changed.header.children(), found.header.children())
}

proof fn own_fields_read_back(written: [Record], found: [Record]) {
  require encoding.all_fit(written),
    encoding.all_fit(found),
    are_parsed(found, layout.members(:header))
  require every field in written {
    codes.is_entry(field) or encoding.is_parsed(field, layout.members(:header))
  }

  require found.size == written.size,
    every i in 0..written.size { encoding.have_same_bytes(written[i], found[i]) }
  claim are_alike(
    written.filter(field => not codes.is_entry(field)),
    found.filter(field => not codes.is_entry(field)),
  )

  if written.size > 0 {
    last = written.size - 1
    own_fields_read_back(written[..last], found[..last])
    if not codes.is_entry(written[last]) {
      encoding.readings_agree(written[last], found[last], layout.members(:header))
    }
  }
}

proof fn stays_usable(original: Batch, found: Batch) {
  require original.has_outline(), found.has_outline(), are_alike_but_for_entries(original, found)
  require check.is_usable(original)
  claim check.is_usable(found)

  codes.alike_are_unchanged(codes.own_fields(original.header), codes.own_fields(found.header))
  header_stays_sound(original.header, found.header)

  spec before = original.trailer.children()
  spec after = found.trailer.children()
  fields.soundness_follows(before, after, :trailer)
  fields.number_follows(before, after, :call_count)
  fields.number_follows(before, after, :charge_count)
  fields.number_follows(before, after, :total_amount)
  fields.number_follows(before, after, :total_tax)
  totals.all_alike_have_as_many_charges(original.calls, found.calls)
  totals.all_alike_have_the_same_sum(original.calls, found.calls, :amount)

  // The prover finds this one by itself, but the trailer needs both sums.
  totals.all_alike_have_the_same_sum(original.calls, found.calls, :tax_amount)
}
