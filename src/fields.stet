// Checks that a group has the fields that FORMAT.md gives it, and that each has a valid value.
import ./fault { Fault }
import ./layout { Kind }
import ./record { Record }
import ./show

table number_range(kind: Kind) -> (Int, Int) {
  :sequence         => (1, i32.max_value())
  :duration         => (0, i32.max_value())
  :cutoff or :start => (0, layout.last_second)
  :rate             => (1, 1_000_000_000_000_000)
  :millionths       => (0, 1_000_000)
  :minutes          => (-720, 840)
  else              => (Int.min_value(), Int.max_value())
}

fn is_in_range(kind: Kind, value: Int) -> Bool {
  (low, high) = number_range(kind)
  low <= value <= high
}

// Returns what a text should have been, or none if it's valid.
fn text_problem(kind: Kind, text: [u8]) -> Str? {
  match kind {
    :sender | :recipient if text.size != 5 or not text.all(c => c is 'A'..='Z' | '0'..='9') =>
      "5 capitals or digits"
    :currency if text.size != 3 or not text.all(c => c is 'A'..='Z') => "3 capitals"
    :subscriber if not 6 <= text.size <= 15 or not text.all(c => c.is_digit()) => "6 to 15 digits"
    else => none
  }
}

// Returns the faults in a group's own fields, and not those inside the groups that it holds.
pub fn faults(group: Record) -> List<Fault> {
  :group(kind, children) = group.body else return []
  var found = List<Fault>()
  for member in layout.members(kind) {
    var count = 0
    for child in children {
      if child.tag() != member.tag { continue }
      count += 1
      if count > 1 and not member.occurs.may_repeat {
        found.push(fault.at(child.offset, :repeated, "the {kind} has one already"))
      }
    }

    if count == 0 and member.occurs.is_required {
      path = layout.path_step(member.tag, 0)
      found.push(Fault {
        reason: :missing,
        path,
        offset: group.offset,
        detail: "the {kind} needs one",
      })
    }
  }

  for child in children {
    if field_fault(child, kind) is some(problem) { found.push(problem) }
  }

  found
}

// Returns the faults in a group's fields, at any depth.
pub fn deep_faults(group: Record) -> List<Fault> {
  faults(group) + group.children().flat_map(child => deep_faults(child))
}

fn field_fault(field: Record, parent: Kind) -> Fault? {
  match field.body {
    :group(_, _) => none
    :number(kind, value) => {
      if is_in_range(kind, value) { return none }
      (low, high) = number_range(kind)
      fault.at(field.offset, :bad_value, "{value} isn't from {low} to {high}")
    }
    :text(kind, text) => {
      wanted = try text_problem(kind, text)
      excerpt = show.quoted(text.first_items(32)) + if text.size > 32 { "..." } else { "" }
      fault.at(field.offset, :bad_value, "{excerpt} isn't {wanted}")
    }
    :raw(tag, bytes) => {
      kind = try layout.find(Kind.all, tag)

      // That's the entry's fault.
      if parent == :header and layout.is_entry_tag(tag) { return none }
      if layout.members(parent).has(kind) {
        fault.at(field.offset, :wrong_size, "an {kind.form} can't have a length of {bytes.size}")
      } else {
        fault.at(field.offset, :misplaced, "doesn't belong in the {parent}")
      }
    }
  }
}

pub data Number { value: Int, offset: Int }

// Returns a group's number of this kind, unless `faults` objects to it. So a rule that compares
// fields is only tried on sound ones, and one mistake makes one fault.
pub fn sound_number(group: Record, kind: Kind) -> Number? {
  claim if result is some(number) {
    any field in group.children() { field.body == :number(kind, number.value) }
  }

  if group.children().count(child => child.tag() == kind.tag) != 1 { return none }
  field = try group.children().first_where(child => child.tag() == kind.tag)
  :number(found, value) = field.body else return none
  if found == kind and is_in_range(kind, value) {
    Number { value, offset: field.offset }
  } else {
    none
  }
}
