import ./model

test "the known tags, their names and the entries' tags are those of FORMAT.md" {
  expect Kind.all.map(kind => Int(kind.tag)) == model.known_tags()
  for kind in Kind.all { expect model.tag_named(kind.name) == Int(kind.tag) }
  for tag in 0..=0xffff { expect is_entry_tag(u16(tag)) == (tag is 0x20 | 0x30 | 0x40) }
}
