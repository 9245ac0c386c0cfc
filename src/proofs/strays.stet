// Which records have strays.
part of strays

pub proof fn all_alike_have_the_same(first: [Record], second: [Record]) {
  require encoding.are_alike(first, second)
  claim all_in(first) == all_in(second)

  prove every i in 0..first.size { inside(first[i]) == inside(second[i]) } by {
    alike_have_the_same(first[i], second[i])
  }
}

proof fn alike_have_the_same(first: Record, second: Record) {
  require encoding.is_alike(first, second)
  claim inside(first) == inside(second)

  if first.body is :group(_, children) and second.body is :group(_, others) {
    prove every i in 0..children.size { inside(children[i]) == inside(others[i]) } by {
      alike_have_the_same(children[i], others[i])
    }
  }
}

pub proof fn sound_record_has_none(record: Record) {
  require fields.is_deeply_sound(record)
  claim inside(record) == []

  if record.body is :group(kind, children) {
    unfold fields.are_sound(children, kind)
    prove every child in children { not is_stray(child, kind) and inside(child) == [] } by {
      sound_record_has_none(child)
    }
  }
}

pub proof fn plain_fields_are_none(records: [Record]) {
  require every record in records {
    every field in record.children() { field.body is :text(_, _) | :number(_, _) }
  }

  claim all_in(records) == []
}

// All of a trailer's strays are misplaced, since it has no codes and no groups of its own.
pub proof fn trailer_keeps_its_own(before: Record, after: Record, calls: [Record]) {
  require before.is_group(:trailer), encoding.is_parsed(before, layout.top_level)
  require after.body is :group(:trailer, stated)
    and stated.size >= 4
    and totals.are_totals_of(stated[..4], calls)
    and stated[4..] == before.children().filter(field => fields.is_misplaced(field, :trailer))
  claim inside(after) == inside(before)

  spec own = after.children()[..4]
  spec rest = after.children()[4..]
  prove after.children() == own + rest
  prove in_trailer(own) == []
  misplaced_are_all(before.children())
  prove inside(after) == in_trailer(own + rest)
}

spec fn in_trailer(children: [Record]) -> [Body] {
  children.flat_map(child => if is_stray(child, :trailer) { [child.body] } else { inside(child) })
}

proof fn misplaced_are_all(children: [Record]) {
  require encoding.are_parsed(children, layout.members(:trailer))
  claim in_trailer(children.filter(field => fields.is_misplaced(field, :trailer)))
    == in_trailer(children)

  if children.size > 0 {
    last = children.size - 1
    misplaced_are_all(children[..last])
  }
}
