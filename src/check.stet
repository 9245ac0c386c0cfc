// Finds all the faults in a batch, and sorts them by what they spoil.
import ./batch { Batch }
import ./calls
import ./duplicates
import ./fault { Fault }
import ./fields
import ./history { History }
import ./layout { Kind }
import ./record { Record }
import ./tables { Tables }
import ./totals

pub data Report {
  batch_faults: List<Fault>,       // These spoil the whole batch.
  entry_faults: List<Fault>,       // These spoil nothing by themselves.
  call_faults: List<List<Fault>>,  // One list for each call, which is empty if the call is sound.
}

// Whether a batch has none of the faults that spoil all of it.
pub spec fn is_usable(batch: Batch) -> Bool {
  fields.is_sound(batch.header) and is_right_trailer(batch.trailer, batch.calls)
}

pub spec fn is_right_trailer(trailer: Record, all_calls: [Record]) -> Bool {
  fields.is_sound(trailer)
    and agrees(trailer, :call_count, all_calls.size)
    and agrees(trailer, :charge_count, totals.charge_count(all_calls))
    and agrees(trailer, :total_amount, totals.sum_over(all_calls, :amount))
    and agrees(trailer, :total_tax, totals.sum_over(all_calls, :tax_amount))
}

spec fn agrees(trailer: Record, kind: Kind, due: Int) -> Bool {
  stated = fields.number_in(trailer.children(), kind) else return true
  stated == due
}

// Whether a report has faults for just the parts of a batch that aren't sound, or are duplicates.
pub spec fn Report.judges(self, batch: Batch, history: History) -> Bool {
  (@batch_faults.size == 0) == (is_usable(batch) and not history.has_sequence)
    and (@entry_faults.size == 0) == has_sound_entries(batch.header)
    and @call_faults.size == batch.calls.size
    and every index, call in batch.calls {
      (@call_faults[index].size == 0)
        == (calls.is_sound(call, batch.header) and not @has_duplicate_at(index, batch, history))
    }
}

// A spoiled batch has none.
pub spec fn Report.has_duplicate_at(self, index: Int, batch: Batch, history: History) -> Bool {
  @batch_faults.size == 0 and duplicates.is_duplicate(batch, index, history)
}

pub spec fn has_sound_entries(header: Record) -> Bool {
  every entry in header.children() { tables.is_sound_entry(entry, header) }
}

pub fn report(batch: Batch, history: History = History.empty()) -> Report {
  claim result.judges(batch, history)
  claim result.call_faults.size == batch.calls.size
  claim every index, call in batch.calls {
    result.call_faults[index].size
      == calls.faults(
        call,
        Tables(batch.header),
        fields.sound_number(batch.header, :cutoff)?.value,
      ).size + if result.has_duplicate_at(index, batch, history) { 1 } else { 0 }
  }

  var found = without_duplicates(batch)
  if duplicates.batch_fault(batch.header, history) is some(repeat) {
    found.batch_faults.push(repeat)
    found.batch_faults.sort_by(fault => fault.offset)
  }

  if not found.is_spoiled() {
    duplicates.mark_calls(edit found.call_faults, batch, history)
  }

  found
}

// Reads a batch for the history. Fails with one of its faults, unless they're all duplicate calls.
pub fn read_earlier(file: [u8]) -> Batch {
  earlier = batch.read(file)
  found = without_duplicates(earlier)
  if (found.batch_faults.first() else found.entry_faults.first()) is some(fault) { fail fault }
  for faults in found.call_faults {
    if faults.first() is some(fault) { fail fault }
  }

  earlier
}

// Finds every fault that doesn't depend on what was accepted before.
fn without_duplicates(batch: Batch) -> Report {
  claim (result.batch_faults.size == 0) == is_usable(batch)
  claim (result.entry_faults.size == 0) == has_sound_entries(batch.header)
  claim result.call_faults.size == batch.calls.size
  claim every index, call in batch.calls {
    (result.call_faults[index].size == 0) == calls.is_sound(call, batch.header)
  }

  claim every index, call in batch.calls {
    result.call_faults[index].size
      == calls.faults(
        call,
        Tables(batch.header),
        fields.sound_number(batch.header, :cutoff)?.value,
      ).size
  }

  header_tables = Tables(batch.header)
  cutoff = fields.sound_number(batch.header, :cutoff)?.value
  var call_faults = List<List<Fault>>()
  for index, call in batch.calls {
    call_faults.push(fault.locate(calls.faults(call, header_tables, cutoff), call, index))
  }

  Report {
    batch_faults: fault.locate(fields.faults(batch.header), batch.header)
      + fault.locate(trailer_faults(batch.trailer, batch.calls), batch.trailer),
    entry_faults: tables.entry_faults(batch.header),
    call_faults,
  }
}

fn trailer_faults(trailer: Record, all_calls: [Record]) -> List<Fault> {
  claim result.is_empty() == is_right_trailer(trailer, all_calls)

  actual = totals.of(all_calls)
  var found = fields.faults(trailer)
  checks: List<(Kind, Int)> = [
    (:call_count, actual.calls),
    (:charge_count, actual.charges),
    (:total_amount, actual.amount),
    (:total_tax, actual.tax),
  ]
  for (kind, due) in checks {
    if fields.sound_number(trailer, kind) is some(stated) and stated.value != due {
      detail = "is {stated.value}, but the calls come to {due}"
      found.push(fault.at(stated.offset, :wrong_total, detail))
    }
  }

  found
}

// A batch that isn't spoiled has a cutoff and all four totals, so no test of them was skipped.
pub proof fn nothing_is_unreadable(batch: Batch, total: Kind) {
  require batch.is_parsed(), is_usable(batch)
  require total is :call_count | :charge_count | :total_amount | :total_tax
  claim fields.number_in(batch.header.children(), :cutoff) is not none
  claim fields.number_in(batch.trailer.children(), total) is not none

  fields.has_its_number(batch.header.children(), :header, :cutoff)
  fields.has_its_number(batch.trailer.children(), :trailer, total)
}

pub fn Report.is_spoiled(self) -> Bool { not @batch_faults.is_empty() }

pub fn Report.returns_call(self, index: Int) -> Bool {
  @is_spoiled() or not @call_faults[index].is_empty()
}

// The report on a file that `batch.read` refused.
pub fn unreadable(take fault: Fault) -> Report {
  Report { batch_faults: [fault], entry_faults: [], call_faults: [] }
}

pub fn Report.fault_count(self) -> Int {
  @batch_faults.size + @entry_faults.size + @call_faults.sum(faults => faults.size)
}
