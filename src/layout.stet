// The kinds of record that FORMAT.md lists, and which of them each group holds.

pub type Form = group | int32 | int64 | text

pub table Occurs | is_required: Bool | may_repeat: Bool {
  once           | true              | false
  many           | false             | true
  at_least_once  | true              | true
}

pub table Kind  | tag: u16 | form: Form | occurs: Occurs {
  header        | 0x01     | :group     | :once
  call          | 0x02     | :group     | :many
  trailer       | 0x03     | :group     | :once
  fault         | 0x04     | :group     | :many
  original      | 0x05     | :text      | :many
  sender        | 0x10     | :text      | :once
  recipient     | 0x11     | :text      | :once
  sequence      | 0x12     | :int32     | :once
  currency      | 0x13     | :text      | :once
  cutoff        | 0x14     | :int64     | :once
  exchange_rate | 0x20     | :group     | :many
  rate_code     | 0x21     | :int32     | :once
  rate          | 0x22     | :int64     | :once
  tax_rate      | 0x30     | :group     | :many
  tax_code      | 0x31     | :int32     | :once
  millionths    | 0x32     | :int32     | :once
  time_offset   | 0x40     | :group     | :many
  offset_code   | 0x41     | :int32     | :once
  minutes       | 0x42     | :int32     | :once
  subscriber    | 0x50     | :text      | :once
  start         | 0x51     | :int64     | :once
  duration      | 0x52     | :int32     | :once
  charge        | 0x60     | :group     | :at_least_once
  local_amount  | 0x61     | :int32     | :once
  amount        | 0x62     | :int32     | :once
  tax           | 0x70     | :group     | :many
  tax_amount    | 0x71     | :int32     | :once
  call_count    | 0x80     | :int64     | :once
  charge_count  | 0x81     | :int64     | :once
  total_amount  | 0x82     | :int64     | :once
  total_tax     | 0x83     | :int64     | :once
  scope         | 0x90     | :text      | :once
  reason        | 0x91     | :text      | :once
  path          | 0x92     | :text      | :once
  offset        | 0x93     | :int64     | :once
  detail        | 0x94     | :text      | :once
  returned_call | 0x95     | :int64     | :once
}

pub const last_second = 253_402_300_799  // The end of the year 9999.

pub const top_level: [Kind] = [:header, :call, :trailer, :fault, :original]

// No group holds itself, even by way of another, so records are never read more than four deep.
pub table members(group: Kind) -> [Kind] {
  :header        => [:sender, :recipient, :sequence, :currency, :cutoff, :exchange_rate, :tax_rate, :time_offset]
  :exchange_rate => [:rate_code, :currency, :rate]
  :tax_rate      => [:tax_code, :millionths]
  :time_offset   => [:offset_code, :minutes]
  :call          => [:subscriber, :start, :offset_code, :duration, :charge]
  :charge        => [:local_amount, :rate_code, :amount, :tax]
  :tax           => [:tax_code, :tax_amount]
  :trailer       => [:call_count, :charge_count, :total_amount, :total_tax]
  :fault         => [:scope, :reason, :path, :offset, :detail, :returned_call]
  else           => []
}

pub fn is_entry_tag(tag: u16) -> Bool {
  tag == Kind.exchange_rate.tag or tag == Kind.tax_rate.tag or tag == Kind.time_offset.tag
}

pub fn find(kinds: [Kind], tag: u16) -> Kind? { kinds.first_where(kind => kind.tag == tag) }

// No two kinds share a tag.
pub proof fn is_found_by_its_tag(kinds: [Kind], kind: Kind) {
  claim find(kinds, kind.tag) == if kinds.has(kind) { some(kind) } else { none }
}

// Returns a tag's name in FORMAT.md, or one such as unknown_7f01.
pub fn tag_name(tag: u16) -> Text {
  if find(Kind.all, tag) is some(kind) { "{kind.name}" } else { "unknown_{Int(tag).hex(4)}" }
}

// Returns the part of a path that names a record, such as /charge[2]. `earlier` counts the records
// with that tag that come before it in its group.
pub fn path_step(tag: u16, earlier: Size) -> Text {
  is_numbered = earlier > 0 or (find(Kind.all, tag) is some(kind) and kind.occurs.may_repeat)
  if is_numbered { "/{tag_name(tag)}[{earlier + 1}]" } else { "/{tag_name(tag)}" }
}

test "each kind has its own tag, and only groups have members" {
  for kind in Kind.all {
    expect find(Kind.all, kind.tag) == kind
    expect members(kind).is_empty() == (kind.form != :group)
  }
}

test "no record is more than four deep, so no file can make the reader run out of stack" {
  var groups = copy top_level
  for _ in 0..4 { groups = groups.flat_map(group => copy members(group)) }
  expect groups.is_empty()
}

test path_step {
  0x01, 0   => "/header"
  0x02, 0   => "/call[1]"
  0x62, 1   => "/amount[2]"
  0x7f01, 0 => "/unknown_7f01"
}
