// NOTES.md's rules, proved of a split's files as the next carrier would read them.
part proofs/rules

import ./batch { Batch }
import ./booking { Booking, Identity }
import ./calls
import ./check { Report }
import ./codes
import ./duplicates
import ./encoding { are_alike, are_parsed, is_alike }
import ./fields
import ./history { History, Digest, have_same_carriers, times_in }
import ./layout { Kind }
import ./rebuild { is_as_sent, is_made_of }
import ./record { Record }
import ./returns
import ./sequencing { Sequence, sequence_of, with_sequence }
import ./split { Outcome, Parts, calls_where }
import ./strays
import ./tables
import ./totals { sum_over }
import ./wire

// The accepted file can be read, and has just the calls that weren't returned.
pub proof fn the_accepted_file_reads_back(file: [u8], history: History, sequence: Sequence?) {
  claim if batch.read(file) returns _
      and split.run(file, history, sequence) returns outcome
      and outcome.accepted is some(passed_on) {
    batch.read(passed_on.file) never fails
  }

  claim if batch.read(file) returns original
      and split.run(file, history, sequence) returns outcome
      and outcome.accepted is some(passed_on)
      and batch.read(passed_on.file) returns accepted {
    is_made_of(
      accepted,
      with_sequence(original.header, sequence),
      calls_where(original.calls, outcome.report, false),
    )
  }

  if batch.read(file) returns original
      and split.run(file, history, sequence) returns outcome
      and outcome.accepted is some(passed_on) {
    prove every parts: Parts {
      if outcome.holds(parts, original, sequence) { batch.read(passed_on.file) never fails }
    } by {
      batch.reads_back(passed_on.file, parts.accepted)
    }

    if batch.read(passed_on.file) returns accepted {
      spec header = with_sequence(original.header, sequence)
      spec kept = calls_where(original.calls, outcome.report, false)
      prove every parts: Parts {
        if outcome.holds(parts, original, sequence) { is_made_of(accepted, header, kept) }
      } by {
        // Reading it gives the part that was written, at new offsets.
        batch.reads_back(passed_on.file, parts.accepted)
        rebuild.offsets_are_ignored(parts.accepted, accepted, header, kept)
      }
    }
  }
}

spec fn calls_among(records: [Record]) -> [Record] {
  records.filter(record => record.is_group(:call))
}

// The return file can be read, and its amounts and the accepted file's add up to the original's. So
// do their taxes.
pub proof fn no_money_appears_or_vanishes(
  file: [u8],
  history: History,
  sequence: Sequence?,
  kind: Kind,
) {
  require kind is :amount | :tax_amount
  claim if batch.read(file) returns _ and split.run(file, history, sequence) returns outcome {
    wire.decode(outcome.return_file, wire.return_magic) never fails
  }

  claim if batch.read(file) returns original
      and split.run(file, history, sequence) returns outcome
      and wire.decode(outcome.return_file, wire.return_magic) returns returned {
    due = sum_over(original.calls, kind) - sum_over(calls_among(returned), kind)
    if outcome.accepted is some(passed_on) {
      if batch.read(passed_on.file) returns accepted { sum_over(accepted.calls, kind) == due }
    } else {
      due == 0
    }
  }

  if batch.read(file) returns original and split.run(file, history, sequence) returns outcome {
    prove every parts: Parts {
      if outcome.holds(parts, original, sequence) {
        wire.decode(outcome.return_file, wire.return_magic) never fails
      }
    } by {
      return_file_reads_back(outcome.return_file, parts.returned, outcome.report, kind)
    }

    if wire.decode(outcome.return_file, wire.return_magic) returns returned {
      prove every parts: Parts {
        if outcome.holds(parts, original, sequence) {
          sum_over(calls_among(returned), kind) == sum_over(parts.returned.calls, kind)
        }
      }
    }

    if outcome.accepted is some(passed_on) and batch.read(passed_on.file) returns accepted {
      prove every parts: Parts {
        if outcome.holds(parts, original, sequence) {
          sum_over(accepted.calls, kind) == sum_over(parts.accepted.calls, kind)
        }
      } by {
        batch.reads_back(passed_on.file, parts.accepted)
        totals.all_alike_have_the_same_sum(parts.accepted.calls, accepted.calls, kind)
      }
    }
  }
}

// If a batch has any strays, the return file has each of them, byte for byte. It also has the
// header and the calls that were sent, so even a code that can't be read points to what it did.
pub proof fn no_stray_is_lost_or_changed(file: [u8], history: History, sequence: Sequence?) {
  claim if batch.read(file) returns original
      and strays.all_in(original.records()).size > 0
      and split.run(file, history, sequence) returns outcome
      and wire.decode(outcome.return_file, wire.return_magic) returns returned {
    keeps_what_was_sent(returned, original, outcome.report)
  }

  if batch.read(file) returns original
      and strays.all_in(original.records()).size > 0
      and split.run(file, history, sequence) returns outcome
      and wire.decode(outcome.return_file, wire.return_magic) returns returned {
    prove every parts: Parts {
      if outcome.holds(parts, original, sequence) {
        keeps_what_was_sent(returned, original, outcome.report)
      }
    } by {
      spec written = returns.records_of(parts.returned, outcome.report)
      returns.notices_are_parsed(outcome.report)
      wire.reads_back(outcome.return_file, wire.return_magic, written)
      what_was_sent_reads_back(parts.returned, original, outcome.report, returned)
    }
  }
}

spec fn keeps_what_was_sent(returned: [Record], original: Batch, report: Report) -> Bool {
  strays.all_in(returned) == strays.all_in(original.records())
    and returned.first() is some(header)
    and is_alike(original.header, header)
    and are_alike(calls_where(original.calls, report, true), calls_among(returned))
}

// The returned_call that a return file gives for a call's fault is that call's place in the file.
pub proof fn a_fault_names_its_own_call(all_calls: [Record], report: Report, index: Int) {
  require 0 <= index < all_calls.size <= report.call_faults.size, report.call_faults[index].size > 0
  claim calls_where(all_calls, report, true).get(returns.returned_among(report, index + 1) - 1)
    == all_calls[index]

  returned_calls_are_counted(all_calls, report)
  if index < all_calls.size - 1 {
    a_fault_names_its_own_call(all_calls[..all_calls.size - 1], report, index)
  }
}

// The accepted file has no faults at all when it's read and checked again.
pub proof fn the_accepted_file_has_no_faults(file: [u8], history: History, sequence: Sequence?) {
  claim if batch.read(file) returns _
      and split.run(file, history, sequence) returns outcome
      and outcome.accepted is some(passed_on)
      and batch.read(passed_on.file) returns accepted
      and check.report(accepted) returns again {
    again.batch_faults.is_empty()
      and again.entry_faults.is_empty()
      and every faults in again.call_faults { faults.is_empty() }
  }

  the_accepted_file_reads_back(file, history, sequence)
  if batch.read(file) returns original
      and split.run(file, history, sequence) returns outcome
      and outcome.accepted is some(passed_on)
      and batch.read(passed_on.file) returns accepted {
    spec kept = calls_where(original.calls, outcome.report, false)
    only_sound_calls_are_accepted(original.calls, original.header, outcome.report)
    number_changes_no_verdict(original.header, kept, sequence)
    sound_calls_make_a_sound_batch(accepted, with_sequence(original.header, sequence), kept)
    the_accepted_file_has_what_was_booked(file, history, sequence)
    duplicates.accepted_take_turns(original.calls, original.header, history)
    if History.empty() returns nothing {
      duplicates.none_if_they_take_turns(accepted, accepted.calls.size, nothing)
    }
  }
}

// The accepted file will count in the history of any later batch between these carriers, under the
// number that it was sent with. It has a sent_sequence.txt, and no batch that counts already has
// that number, so it won't be taken for a copy, whatever its digest is.
pub proof fn no_batch_is_accepted_twice(file: [u8], history: History, sequence: Sequence?) {
  claim if batch.read(file) returns original
      and history.is_of(original)
      and split.run(file, history, sequence) returns outcome
      and outcome.accepted is some(passed_on)
      and batch.read(passed_on.file) returns accepted {
    have_same_carriers(original, accepted)
      and passed_on.sent_sequence == sequence_of(original)
      and every digest: Digest { not history.counts(digest, passed_on.sent_sequence) }
  }

  the_accepted_file_reads_back(file, history, sequence)
  if batch.read(file) returns original
      and split.run(file, history, sequence) returns outcome
      and outcome.accepted is some(passed_on)
      and batch.read(passed_on.file) returns accepted {
    keeps_its_name(original, accepted, sequence)
  }
}

// The accepted file has the number that was asked for, or else the one that was sent.
pub proof fn the_accepted_file_has_my_number(file: [u8], history: History, sequence: Sequence?) {
  claim if batch.read(file) returns original
      and split.run(file, history, sequence) returns outcome
      and outcome.accepted is some(passed_on)
      and batch.read(passed_on.file) returns accepted {
    sequence_of(accepted) is some(number) and number == (sequence else sequence_of(original))
  }

  the_accepted_file_reads_back(file, history, sequence)
  if batch.read(file) returns original
      and split.run(file, history, sequence) returns outcome
      and outcome.accepted is some(passed_on)
      and batch.read(passed_on.file) returns accepted {
    keeps_its_name(original, accepted, sequence)
  }
}

// The partner can't tell whether I numbered the accepted batch, and nor can the report.
pub proof fn my_number_changes_nothing_else(file: [u8], history: History, sequence: Sequence) {
  claim if split.run(file, history, none) returns plain
      and split.run(file, history, sequence) returns outcome {
    outcome.return_file == plain.return_file
      and outcome.report == plain.report
      and outcome.balance == plain.balance
      and (outcome.accepted is none) == (plain.accepted is none)
  }

  // The two accepted files are one batch, but for the number in its header.
  claim if split.run(file, history, none) returns plain
      and split.run(file, history, sequence) returns outcome
      and plain.accepted is some(without)
      and outcome.accepted is some(passed_on) {
    any written: Batch {
      written.is_parsed()
        and written.is_written_as(without.file)
        and Batch { ..written, header: with_sequence(written.header, sequence) }.is_written_as(
          passed_on.file
        )
    }
  }
}

// By how many a call's bills outnumber its credits in these batches.
pub spec fn times_paid(batches: [Batch], identity: Identity) -> Int {
  times_in(batches, Booking { identity, side: :bill })
    - times_in(batches, Booking { identity, side: :credit })
}

// If no call had been paid for twice, none has once the accepted file joins the history.
pub proof fn no_call_is_paid_twice(
  file: [u8],
  history: History,
  sequence: Sequence?,
  identity: Identity,
) {
  require times_paid(history.counted, identity) <= 1
  claim if batch.read(file) returns original
      and history.is_of(original)
      and split.run(file, history, sequence) returns outcome
      and outcome.accepted is some(passed_on)
      and batch.read(passed_on.file) returns accepted {
    times_paid(history.counted + [accepted], identity) <= 1
  }

  the_accepted_file_has_what_was_booked(file, history, sequence)
  if batch.read(file) returns original and history.is_of(original) {
    is_paid_once_at_most(original, original.calls.size, history, identity)
  }
}

// If a call has no fault of its own and is still returned, the same call was accepted on the same
// side: in a batch of the history, or earlier in this one.
pub proof fn a_duplicate_was_really_accepted(
  file: [u8],
  history: History,
  sequence: Sequence?,
  index: Int,
) {
  claim if batch.read(file) returns original
      and split.run(file, history, sequence) returns outcome
      and original.calls.get(index) is some(call)
      and calls.is_sound(call, original.header)
      and outcome.report.call_faults[index].size > 0 {
    accepted_before = calls_where(original.calls[..index], outcome.report, false)
    booking.made_by(call, original.header) is some(booked)
      and (times_in(history.counted, booked) > 0
        or booking.all_in(accepted_before, original.header).has(booked))
  }

  if batch.read(file) returns original
      and split.run(file, history, sequence) returns outcome
      and original.calls.get(index) is some(call)
      and outcome.report.batch_faults.size == 0
      and booking.made_by(call, original.header) is some(booked) {
    kept_calls_are_booked(original, index, outcome.report, history)
    duplicates.last_side_was_booked(
      duplicates.accepted_among(original.calls[..index], original.header, history),
      booked,
    )
  }
}

// Put any entries at all in the header of a batch that isn't spoiled, even ones that are only an
// entry's tag and some bytes. The file can still be read, and still isn't spoiled.
pub proof fn no_entry_spoils_the_batch(
  original: Batch,
  changed: Batch,
  file: [u8],
  history: History,
  sequence: Sequence?,
) {
  require original.is_parsed(), check.is_usable(original), not history.has_sequence
  require differ_only_in_entries(original, changed), changed.is_written_as(file)
  claim batch.read(file) never fails
  claim if batch.read(file) returns _ and split.run(file, history, sequence) returns outcome {
    outcome.accepted is not none
  }

  any_entries_are_readable(original, changed, file)
  if batch.read(file) returns found {
    all_but_the_entries_read_back(original, changed, file, found)
    stays_usable(original, found)
  }
}

pub spec fn differ_only_in_entries(first: Batch, second: Batch) -> Bool {
  second.header.is_group(:header)
    and codes.own_fields(second.header) == codes.own_fields(first.header)
    and second.calls == first.calls
    and second.trailer == first.trailer
}
