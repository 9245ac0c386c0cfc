// NOTES.md's rules, proved of a split's files as the next carrier would read them.
import ./batch { Batch }
import ./check { Report }
import ./codes
import ./encoding { are_alike, are_parsed, is_alike }
import ./layout { Kind }
import ./rebuild { is_made_of }
import ./record { Record }
import ./returns
import ./split { Outcome, Parts, calls_where }
import ./totals { sum_over }
import ./wire

// The accepted file can be read, and has just the calls that weren't returned.
pub proof fn the_accepted_file_reads_back(file: [u8]) {
  claim if batch.read(file) returns _
      and split.run(file) returns outcome
      and outcome.accepted_file is some(passed_on) {
    batch.read(passed_on) never fails
  }

  claim if batch.read(file) returns original
      and split.run(file) returns outcome
      and outcome.accepted_file is some(passed_on)
      and batch.read(passed_on) returns accepted {
    is_made_of(accepted, original.header, calls_where(original.calls, outcome.report, false))
  }

  if batch.read(file) returns original
      and split.run(file) returns outcome
      and outcome.accepted_file is some(passed_on) {
    prove every parts: Parts {
      if outcome.holds(parts, original) { batch.read(passed_on) never fails }
    } by {
      batch.reads_back(passed_on, parts.accepted)
    }

    if batch.read(passed_on) returns accepted {
      spec kept = calls_where(original.calls, outcome.report, false)
      prove every parts: Parts {
        if outcome.holds(parts, original) { is_made_of(accepted, original.header, kept) }
      } by {
        batch.reads_back(passed_on, parts.accepted)
        rebuild.offsets_are_ignored(parts.accepted, accepted, original.header, kept)
      }
    }
  }
}
