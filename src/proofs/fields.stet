// Why renumbering its codes leaves a group's fields as sound as they were.
part of fields

proof fn counts_follow(before: [Record], after: [Record], tag: u16) {
  require each_differs_only_in_codes(before, after)
  claim before.count(field => field.tag() == tag) == after.count(field => field.tag() == tag)
}

pub proof fn soundness_follows(before: [Record], after: [Record], group: Kind) {
  require each_differs_only_in_codes(before, after), are_sound(before, group)
  claim are_sound(after, group)

  unfold are_sound(before, group)
  prove every member in layout.members(group) { comes_as_it_should(member, after) } by {
    counts_follow(before, after, member.tag)
  }
}

pub proof fn stays_sound(before: Record, after: Record) {
  require differ_only_in_codes(before, after), is_sound(before)
  claim is_sound(after)

  if before.body is :group(kind, fields) { soundness_follows(fields, after.children(), kind) }
}

pub proof fn stays_deeply_sound(before: Record, after: Record) {
  require differ_only_in_codes(before, after), is_deeply_sound(before)
  claim is_deeply_sound(after)

  stays_sound(before, after)
  if before.body is :group(_, fields) and after.body is :group(_, new_fields) {
    prove every i in 0..fields.size { is_deeply_sound(new_fields[i]) } by {
      stays_deeply_sound(fields[i], new_fields[i])
    }
  }
}

// `number_in` reads the one field that has the tag, wherever that is.
pub proof fn number_is_at(fields: [Record], kind: Kind, index: Int) {
  require 0 <= index < fields.size, fields[index].tag() == kind.tag
  claim number_in(fields, kind)
    == if fields.count(field => field.tag() == kind.tag) == 1
        and fields[index].body is :number(found, value)
        and found == kind
        and is_in_range(kind, value) {
          some(value)
        } else {
          none
        }
}

// A code may have changed, but it's in the same place. Any other number is the same.
pub proof fn number_follows(before: [Record], after: [Record], kind: Kind) {
  require each_differs_only_in_codes(before, after)
  claim if codes.table_of(kind) is none { number_in(after, kind) == number_in(before, kind) }
  claim if number_in(after, kind) is some(new_value) {
    number_in(before, kind) is some(value) and any i in 0..before.size {
      before[i].body == :number(kind, value) and after[i].body == :number(kind, new_value)
    }
  }

  counts_follow(before, after, kind.tag)
  prove every i in 0..before.size { before[i].tag() == after[i].tag() }
  if before.find_where(field => field.tag() == kind.tag) is some(index) {
    number_is_at(before, kind, index)
    number_is_at(after, kind, index)
  }
}

// ## A header's own fields

proof fn own_fields_are_counted(fields: [Record], tag: u16) {
  require not layout.is_entry_tag(tag)
  claim fields.filter(field => not codes.is_entry(field)).filter(field => field.tag() == tag)
    == fields.filter(field => field.tag() == tag)
}

// Whatever a header's entries hold, they decide neither whether it's sound nor what its cutoff is.
pub proof fn entries_are_ignored(header: Record) {
  claim are_sound(header.children(), :header) == are_sound(codes.own_fields(header), :header)
  claim number_in(header.children(), :cutoff) == number_in(codes.own_fields(header), :cutoff)

  spec all = header.children()
  spec own = codes.own_fields(header)
  own_fields_are_counted(all, Kind.cutoff.tag)

  // Entries may come any number of times, and leaving them out changes no other count.
  prove every member in layout.members(:header) {
    comes_as_it_should(member, all) == comes_as_it_should(member, own)
  }

  prove every field in all {
    if codes.is_entry(field) { is_valid(field, :header) }
  } by {
    entry_is_valid(field)
  }
}

proof fn entry_is_valid(field: Record) {
  require codes.is_entry(field)
  claim is_valid(field, :header)
}

// ## A sound group has its numbers

pub proof fn has_its_number(fields: [Record], group: Kind, kind: Kind) {
  require are_sound(fields, group), encoding.are_parsed(fields, layout.members(group))
  require layout.members(group).has(kind), kind.occurs == :once, kind.form is :int32 | :int64
  claim number_in(fields, kind) is not none

  prove comes_as_it_should(kind, fields)

  layout.is_found_by_its_tag(layout.members(group), kind)
  layout.is_found_by_its_tag(Kind.all, kind)
  if fields.find_where(field => field.tag() == kind.tag) is some(index) {
    prove is_valid(fields[index], group)
      and encoding.is_parsed(fields[index], layout.members(group))
    prove not layout.is_entry_tag(kind.tag)
    number_is_at(fields, kind, index)
  }
}

// ## The same, for texts

proof fn text_is_at(fields: [Record], kind: Kind, index: Int) {
  require 0 <= index < fields.size, fields[index].tag() == kind.tag
  claim text_in(fields, kind)
    == if fields.count(field => field.tag() == kind.tag) == 1
        and fields[index].body is :text(found, text)
        and found == kind
        and text_problem(kind, text) is none {
          some(text[..])
        } else {
          none
        }
}

pub proof fn text_follows(before: [Record], after: [Record], kind: Kind) {
  require each_differs_only_in_codes(before, after)
  claim text_in(after, kind) == text_in(before, kind)

  counts_follow(before, after, kind.tag)
}

pub proof fn has_its_text(fields: [Record], group: Kind, kind: Kind) {
  require are_sound(fields, group), encoding.are_parsed(fields, layout.members(group))
  require layout.members(group).has(kind), kind.occurs == :once, kind.form == :text
  claim text_in(fields, kind) is not none

  prove comes_as_it_should(kind, fields)

  layout.is_found_by_its_tag(layout.members(group), kind)
  if fields.find_where(field => field.tag() == kind.tag) is some(index) {
    text_is_at(fields, kind, index)
  }
}

// A rebuilt header has the same sender, recipient and sequence number.
pub proof fn own_field_follows(before: Record, after: Record, kind: Kind) {
  require kind is :sender | :recipient | :sequence
  require each_differs_only_in_codes(codes.own_fields(before), codes.own_fields(after))
  claim text_in(after.children(), kind) == text_in(before.children(), kind)
  claim number_in(after.children(), kind) == number_in(before.children(), kind)

  own_fields_are_counted(before.children(), kind.tag)
  own_fields_are_counted(after.children(), kind.tag)
  text_follows(codes.own_fields(before), codes.own_fields(after), kind)
  number_follows(codes.own_fields(before), codes.own_fields(after), kind)
}
