// What can be wrong with a batch, and where.
import ./layout
import ./record { Record }

pub type Reason =
  | not_a_batch
  | bad_length
  | missing
  | misplaced
  | repeated
  | wrong_size
  | bad_value
  | duplicate_code
  | undefined_code
  | bad_entry
  | wrong_amount
  | wrong_tax
  | after_cutoff
  | wrong_total
  | duplicate_batch
  | duplicate_call

// `path` and `offset` are those of the faulty record in the batch as it arrived. For a missing
// record, the offset is that of the group that lacks it.
pub data Fault { reason: Reason, path: Text, offset: Int, detail: Text }

// Makes a fault whose path is left for `locate`, so that sound records cost no paths.
pub fn at(offset: Int, reason: Reason, detail: Str) -> Fault {
  Fault { reason, path: "", offset, detail }
}

// Completes the paths of faults that were found in `record`, and puts them in the file's order.
// `earlier` counts the records with its tag that come before it.
pub fn locate(take faults: List<Fault>, record: Record, earlier: Int = 0) -> List<Fault> {
  claim result.size == (old faults).size

  if faults.is_empty() { return faults }
  var paths = Map<Int, Text>()
  add_paths(edit paths, record, layout.path_step(record.tag(), earlier))
  for edit fault in faults { fault.path = paths[fault.offset] + fault.path }
  faults.sort_by(fault => fault.offset)
  faults
}

fn add_paths(edit paths: Map<Int, Text>, record: Record, path: Str) {
  paths[record.offset] = path
  var seen = Map<u16, Int>()
  for child in record.children() {
    edit earlier = seen.get_or_insert(child.tag(), 0)
    add_paths(edit paths, child, path + layout.path_step(child.tag(), earlier))
    earlier += 1
  }
}

pub fn Fault.line(self) -> Text { "{@path} at byte {@offset}: {@reason}: {@detail}" }

// What a fault is in, which decides what it spoils.
pub type Scope = batch | entry | call
