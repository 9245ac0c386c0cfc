// Checks that a group has the fields that FORMAT.md gives it, and that each has a valid value.
part proofs/fields

import ./codes { differ_only_in_codes, each_differs_only_in_codes }
import ./encoding
import ./fault { Fault }
import ./layout { Kind }
import ./record { Record }
import ./show

table number_range(kind: Kind) -> (Int, Int) {
  :sequence         => (1, i32.max_value())
  :duration         => (0, i32.max_value())
  :cutoff or :start => (0, layout.last_second)
  :rate             => (1, 1_000_000_000_000_000)
  :millionths       => (0, 1_000_000)
  :minutes          => (-720, 840)
  else              => (Int.min_value(), Int.max_value())
}

fn is_in_range(kind: Kind, value: Int) -> Bool {
  (low, high) = number_range(kind)
  low <= value <= high
}

// Returns what a text should have been, or none if it's valid.
fn text_problem(kind: Kind, text: [u8]) -> Str? {
  match kind {
    :sender | :recipient if text.size != 5 or not text.all(c => c is 'A'..='Z' | '0'..='9') =>
      "5 capitals or digits"
    :currency if text.size != 3 or not text.all(c => c is 'A'..='Z') => "3 capitals"
    :subscriber if not 6 <= text.size <= 15 or not text.all(c => c.is_digit()) => "6 to 15 digits"
    else => none
  }
}

// Whether each of a group's members comes as often as it should, and each field is valid.
pub spec fn are_sound(fields: [Record], group: Kind) -> Bool {
  opaque
  (every member in layout.members(group) { comes_as_it_should(member, fields) })
    and every field in fields { is_valid(field, group) }
}

pub spec fn comes_as_it_should(member: Kind, fields: [Record]) -> Bool {
  times = fields.count(field => field.tag() == member.tag)
  match member.occurs {
    :once => times == 1
    :at_least_once => times >= 1
    :many => true
  }
}

// A record that wasn't looked into has to be unknown, or an entry, whose faults are its own.
pub spec fn is_valid(field: Record, group: Kind) -> Bool {
  match field.body {
    :group(_, _) => true
    :number(kind, value) => is_in_range(kind, value)
    :text(kind, text) => text_problem(kind, text) is none
    :raw(tag, _) =>
      layout.find(Kind.all, tag) is none or (group == :header and layout.is_entry_tag(tag))
  }
}

pub spec fn is_sound(record: Record) -> Bool {
  :group(kind, fields) = record.body else return true
  are_sound(fields, kind)
}

pub spec fn is_deeply_sound(record: Record) -> Bool {
  :group(_, fields) = record.body else return true
  is_sound(record) and every field in fields { is_deeply_sound(field) }
}

// Returns the faults in a group's own fields, and not those inside the groups that it holds.
pub fn faults(group: Record) -> List<Fault> {
  claim result.is_empty() == is_sound(group)

  :group(kind, children) = group.body else return []
  var found = List<Fault>()
  for member in layout.members(kind) { add_count_faults(edit found, group, kind, member) }
  for child in children {
    if field_fault(child, kind) is some(problem) { found.push(problem) }
  }

  found
}

fn add_count_faults(edit found: List<Fault>, group: Record, kind: Kind, member: Kind) {
  claim found.is_empty()
    == ((old found).is_empty() and comes_as_it_should(member, group.children()))

  var count = 0
  for child in group.children() {
    invariant found.is_empty()
      == ((old found).is_empty() and (count <= 1 or member.occurs.may_repeat))

    if child.tag() != member.tag { continue }
    count += 1
    if count > 1 and not member.occurs.may_repeat {
      found.push(fault.at(child.offset, :repeated, "the {kind} has one already"))
    }
  }

  if count == 0 and member.occurs.is_required {
    path = layout.path_step(member.tag, 0)
    found.push(Fault {
      reason: :missing,
      path,
      offset: group.offset,
      detail: "the {kind} needs one",
    })
  }
}

// Returns the faults in a group's fields, at any depth.
pub fn deep_faults(group: Record) -> List<Fault> {
  claim result.is_empty() == is_deeply_sound(group)

  var found = faults(group)
  for index, child in group.children() {
    invariant found.is_empty()
      == (is_sound(group)
        and every earlier in group.children()[..index] { is_deeply_sound(earlier) })

    found.append(deep_faults(child))
  }

  found
}

// Whether a field is a known record in the wrong group.
pub fn is_misplaced(field: Record, parent: Kind) -> Bool {
  :raw(tag, _) = field.body else return false
  layout.find(Kind.all, tag) is some(kind) and not layout.members(parent).has(kind)
}

fn field_fault(field: Record, parent: Kind) -> Fault? {
  claim (result is none) == is_valid(field, parent)
  claim (result?.reason == :misplaced) == is_misplaced(field, parent)

  match field.body {
    :group(_, _) => none
    :number(kind, value) => {
      if is_in_range(kind, value) { return none }
      (low, high) = number_range(kind)
      fault.at(field.offset, :bad_value, "{value} isn't from {low} to {high}")
    }
    :text(kind, text) => {
      wanted = try text_problem(kind, text)
      excerpt = show.quoted(text.first_items(32)) + if text.size > 32 { "..." } else { "" }
      fault.at(field.offset, :bad_value, "{excerpt} isn't {wanted}")
    }
    :raw(tag, bytes) => {
      kind = try layout.find(Kind.all, tag)

      // That's the entry's fault.
      if parent == :header and layout.is_entry_tag(tag) { return none }
      if is_misplaced(field, parent) {
        fault.at(field.offset, :misplaced, "doesn't belong in the {parent}")
      } else {
        fault.at(field.offset, :wrong_size, "an {kind.form} can't have a length of {bytes.size}")
      }
    }
  }
}

pub data Number { value: Int, offset: Int }

// The number of this kind among some fields, if it's the only field with its tag, and is in range.
pub spec fn number_in(fields: [Record], kind: Kind) -> Int? {
  claim if result is some(value) {
    any field in fields { field.body == :number(kind, value) }
  }

  [field] = fields.filter(field => field.tag() == kind.tag) else return none
  if field.body is :number(found, value) and found == kind and is_in_range(kind, value) {
    value
  } else {
    none
  }
}

// Returns a group's number of this kind, unless `faults` objects to it. So a rule that compares
// fields is only tried on sound ones, and one mistake makes one fault.
pub fn sound_number(group: Record, kind: Kind) -> Number? {
  claim result?.value == number_in(group.children(), kind)
  claim if result is some(number) {
    any field in group.children() { field.body == :number(kind, number.value) }
  }

  if group.children().count(child => child.tag() == kind.tag) != 1 { return none }
  field = try group.children().first_where(child => child.tag() == kind.tag)
  :number(found, value) = field.body else return none
  if found == kind and is_in_range(kind, value) {
    Number { value, offset: field.offset }
  } else {
    none
  }
}

// The text of this kind among some fields, if it's the only field with its tag, and is valid.
pub spec fn text_in(fields: [Record], kind: Kind) -> [u8]? {
  [field] = fields.filter(field => field.tag() == kind.tag) else return none
  if field.body is :text(found, text) and found == kind and text_problem(kind, text) is none {
    text
  } else {
    none
  }
}

// Returns a group's text of this kind, unless `faults` objects to it.
pub fn sound_text(group: Record, kind: Kind) -> [u8]? {
  claim result == text_in(group.children(), kind)

  if group.children().count(child => child.tag() == kind.tag) != 1 { return none }
  field = try group.children().first_where(child => child.tag() == kind.tag)
  :text(found, text) = field.body else return none
  if found == kind and text_problem(kind, text) is none { text } else { none }
}
