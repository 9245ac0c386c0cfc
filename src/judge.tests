// Lists the faults that FORMAT.md gives a file. Like the model, it works on bytes and tag numbers,
// and must call none of the program's own code.
import ./model { Node, is_whole, scaled }

pub data Finding { offset: Int, reason: Text }

type Form = group | text | number(size: Int, low: Int, high: Int)
data Member { tag: Int, form: Form, is_needed: Bool = true, may_repeat: Bool = false }

fn int32(tag: Int, low: Int = i32.min_value(), high: Int = i32.max_value()) -> Member {
  Member { tag, form: :number(4, low, high) }
}

fn int64(tag: Int, low: Int = Int.min_value(), high: Int = Int.max_value()) -> Member {
  Member { tag, form: :number(8, low, high) }
}

fn text(tag: Int) -> Member { Member { tag, form: :text } }

fn groups(tag: Int, is_needed: Bool = false) -> Member {
  Member { tag, form: :group, is_needed, may_repeat: true }
}

fn members(group: Int) -> List<Member> {
  last_second = 253_402_300_799
  match group {
    0x01 => [
      text(0x10),
      text(0x11),
      int32(0x12, 1),
      text(0x13),
      int64(0x14, 0, last_second),
      groups(0x20),
      groups(0x30),
      groups(0x40),
    ]
    0x20 => [int32(0x21), text(0x13), int64(0x22, 1, 1_000_000_000_000_000)]
    0x30 => [int32(0x31), int32(0x32, 0, 1_000_000)]
    0x40 => [int32(0x41), int32(0x42, -720, 840)]
    0x02 => [
      text(0x50),
      int64(0x51, 0, last_second),
      int32(0x41),
      int32(0x52, 0),
      groups(0x60, true),
    ]
    0x60 => [int32(0x61), int32(0x21), int32(0x62), groups(0x70)]
    0x70 => [int32(0x31), int32(0x71)]
    0x03 => [int64(0x80), int64(0x81), int64(0x82), int64(0x83)]
    else => []
  }
}

fn at(node: Node, reason: Str) -> Finding { Finding { offset: node.offset, reason } }

fn is_valid_text(field: Node) -> Bool {
  (size, digits) = (field.content.size, field.content.count(c => '0' <= c <= '9'))
  capitals = field.content.count(c => 'A' <= c <= 'Z')
  match field.tag {
    0x13 => size == 3 and capitals == 3
    0x50 => 6 <= size <= 15 and digits == size
    else => size == 5 and capitals + digits == 5
  }
}

// Returns the reason that a field is faulty by itself, if it is.
fn problem(field: Node, group: Int) -> Str? {
  member = members(group).first_where(each_member => each_member.tag == field.tag)
    else return if model.known_tags().has(field.tag) { some("misplaced") } else { none }
  match member.form {
    :text if not is_valid_text(field) => "bad_value"
    :number(size, _, _) if field.content.size != size => "wrong_size"
    :number(_, low, high) if not low <= field.number() <= high => "bad_value"
    else => none
  }
}

fn field_faults(group: Node) -> List<Finding> {
  var found = group.all().filter_map(field => at(field, try problem(field, group.tag)))
  for member in members(group.tag) {
    same = group.tagged(member.tag)
    if same.is_empty() and member.is_needed { found.push(at(group, "missing")) }
    if same.size > 1 and not member.may_repeat {
      found += same[1..].map(field => at(field, "repeated"))
    }
  }

  found
}

// Returns a group's field with this tag, unless it's missing, repeated or faulty.
fn sound(group: Node, tag: Int) -> Node? {
  [field] = group.tagged(tag) else return none
  if problem(field, group.tag) is none { field } else { none }
}

// An entry's tag is one less than its code's, and its value's is one more.
fn entries_with(header: Node, code_tag: Int, code: Int) -> List<Node> {
  header.tagged(code_tag - 1)
    .filter(entry => is_whole(entry.content) and entry.int32s(code_tag) == [code])
}

fn good_value(header: Node, code_tag: Int, code: Int) -> Int? {
  [entry] = entries_with(header, code_tag, code) else return none
  if field_faults(entry).is_empty() { entry.tagged(code_tag + 1)[0].number() } else { none }
}

fn entry_faults(entry: Node, header: Node) -> List<Finding> {
  if not is_whole(entry.content) { return [at(entry, "bad_length")] }
  var found = field_faults(entry)
  if entry.int32s(entry.tag + 1) is [code] and entries_with(header, entry.tag + 1, code).size > 1 {
    found.push(at(entry, "duplicate_code"))
  }

  found
}

// Returns the faults of a call's, a charge's or a tax's own fields, and of its codes.
fn coded_faults(group: Node, code_tag: Int, header: Node) -> List<Finding> {
  var found = field_faults(group)
  for code in group.tagged(code_tag).filter(field => field.content.size == 4) {
    if entries_with(header, code_tag, code.number()).is_empty() {
      found.push(at(code, "undefined_code"))
    } else if good_value(header, code_tag, code.number()) is none {
      found.push(at(code, "bad_entry"))
    }
  }

  found
}

fn value_of(group: Node, code_tag: Int, header: Node) -> Int? {
  good_value(header, code_tag, (try sound(group, code_tag)).number())
}

fn call_faults(call: Node, header: Node) -> List<Finding> {
  var found = coded_faults(call, 0x41, header)
  if (sound(call, 0x51), value_of(call, 0x41, header), sound(header, 0x14))
        is (some(start), some(minutes), some(cutoff))
      and start.number() - 60 * minutes > cutoff.number() {
    found.push(at(start, "after_cutoff"))
  }

  found + call.tagged(0x60).flat_map(charge => charge_faults(charge, header))
}

fn charge_faults(charge: Node, header: Node) -> List<Finding> {
  var found = coded_faults(charge, 0x21, header)
  for tax in charge.tagged(0x70) { found += coded_faults(tax, 0x31, header) }
  amount = sound(charge, 0x62) else return found
  if (sound(charge, 0x61), value_of(charge, 0x21, header)) is (some(local), some(rate))
      and amount.number() != scaled(local.number(), rate, 1_000_000_000) {
    found.push(at(amount, "wrong_amount"))
  }

  for tax in charge.tagged(0x70) {
    if (sound(tax, 0x71), value_of(tax, 0x31, header)) is (some(stated), some(millionths))
        and stated.number() != scaled(amount.number(), millionths, 1_000_000) {
      found.push(at(stated, "wrong_tax"))
    }
  }

  found
}

// `call` is the same for two calls just if they're the same call.
pub data Booked { call: Text, is_credit: Bool }

// The call mustn't have any fault but duplicate_call.
fn booked(call: Node, header: Node) -> Booked {
  minutes = value_of(call, 0x41, header) else panic("its offset has a good entry")
  start = call.tagged(0x51)[0].number() - 60 * minutes
  Booked {
    call: "{call.tagged(0x50)[0].content.utf8_lossy()} at {start} for {call.int32s(0x52)}",
    is_credit: call.tagged(0x60).sum(charge => charge.int32s(0x62).sum()) < 0,
  }
}

// The calls of an accepted batch.
pub fn all_booked(file: [u8]) -> List<Booked> {
  model.top(file, 0x02).map(call => booked(call, model.top(file, 0x01)[0]))
}

pub fn sequence(file: [u8]) -> Int { model.top(file, 0x01)[0].int32s(0x12)[0] }

pub fn have_same_carriers(first: [u8], second: [u8]) -> Bool {
  (one, other) = (model.top(first, 0x01)[0], model.top(second, 0x01)[0])
  [0x10, 0x11].all(tag => one.tagged(tag)[0].content == other.tagged(tag)[0].content)
}

// Returns the batch to name, if the history last accepted this call as the same kind.
fn earlier_batch(this: Booked, history: [List<u8>]) -> Int? {
  same = history.flat_map(file => all_booked(file)).filter(other => other.call == this.call)
  credits = same.count(other => other.is_credit)
  was_credit = if same.size - credits > credits {
    false
  } else if credits > 0 {
    true
  } else {
    return none
  }

  if was_credit != this.is_credit { return none }
  history.filter(file => all_booked(file).has(this)).map(file => sequence(file)).max()
}

// Returns the offset and the detail of each duplicate_call, in a batch that isn't spoiled.
// `history` has the accepted batches that count.
pub fn duplicate_calls(file: [u8], history: [List<u8>] = []) -> List<(Int, Text)> {
  header = model.top(file, 0x01)[0]
  var accepted = List<(Booked, Int)>(), found = List<(Int, Text)>()
  for index, call in model.top(file, 0x02) {
    if not call_faults(call, header).is_empty() { continue }
    this = booked(call, header)
    verb = if this.is_credit { "credited" } else { "billed" }
    match (accepted.last_where(other => other.0.call == this.call), earlier_batch(this, history)) {
      (some((last, position)), _) if last == this =>
        found.push((call.offset, "already {verb} in /call[{position}]"))
      (none, some(number)) => found.push((call.offset, "already {verb} in batch {number}"))
      else => accepted.push((this, index + 1))
    }
  }

  found
}

// Returns every fault of a batch that can be read.
pub fn faults(file: [u8]) -> List<Finding> {
  (header, trailer) = (model.top(file, 0x01)[0], model.top(file, 0x03)[0])
  var found = field_faults(header) + field_faults(trailer)
  for index, due in model.true_totals(file) {
    if sound(trailer, 0x80 + index) is some(stated) and stated.number() != due {
      found.push(at(stated, "wrong_total"))
    }
  }

  is_spoiled = not found.is_empty()
  if not is_spoiled {
    found += duplicate_calls(file)
      .map(((offset, _)) => Finding { offset, reason: "duplicate_call" })
  }

  for entry in header.all().filter(field => field.tag is 0x20 | 0x30 | 0x40) {
    found += entry_faults(entry, header)
  }

  for call in model.top(file, 0x02) { found += call_faults(call, header) }
  in_order(found)
}

// The bytes of each misplaced record in a file's header, calls and trailer, in their order.
pub fn misplaced(file: [u8]) -> List<List<u8>> {
  faults(file)
    .filter(fault => fault.reason == "misplaced")
    .map(fault => model.bytes_at(file, fault.offset))
}

// Whether a batch has one of the faults that leave its return file as it was sent.
pub fn forbids_renumbering(file: [u8]) -> Bool {
  faults(file).any(
    fault => fault.reason == "misplaced"
      or (fault.reason == "wrong_size" and model.is_code(file.load_be16(fault.offset)))
  )
}

pub fn in_order(findings: [Finding]) -> List<Finding> {
  findings.sorted_by(finding => (finding.offset, finding.reason[..]))
}

// Returns the fault that a file is sent back with, or none if it can be read.
pub fn first_fault(file: [u8]) -> Finding? {
  if not file.starts_with("RBAT") { return Finding { offset: 0, reason: "not_a_batch" } }
  var found = bad_lengths(file[4..], 4, [0x01, 0x02, 0x03])
  if outline_fault(file) is some(fault) { found.push(fault) }
  found.min_by(fault => fault.offset)
}

// Lists the bad lengths in some records, and in the groups among them that have these tags.
fn bad_lengths(bytes: [u8], base: Int, group_tags: [Int]) -> List<Finding> {
  var found = List<Finding>(), end = base
  for record in model.whole_records(bytes, base) {
    end = record.offset + 6 + record.content.size
    if group_tags.has(record.tag) {
      inner: List<Int> = match record.tag {
        0x02 => [0x60]
        0x60 => [0x70]
        else => []
      }

      found += bad_lengths(record.content, record.offset + 6, inner)
    }
  }

  if end < base + bytes.size { found.push(Finding { offset: end, reason: "bad_length" }) }
  found
}

// Returns where a file's whole records stop being a header, calls and a trailer, if they do.
fn outline_fault(file: [u8]) -> Finding? {
  records = model.whole_records(file[4..], 4)
  missing = Finding { offset: file.size, reason: "missing" }
  header = records.first() else return missing
  if header.tag != 0x01 { return at(header, "misplaced") }
  calls_end = records[1..].find_where(record => record.tag != 0x02) else return missing
  match records[1 + calls_end..] {
    [trailer] if trailer.tag == 0x03 => none
    [trailer, extra, ..] if trailer.tag == 0x03 and extra.tag != 0x02 => at(extra, "misplaced")
    else => at(records[1 + calls_end], "misplaced")
  }
}
