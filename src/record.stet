// A file's records, as a tree that keeps every byte of them.
import ./layout { Kind }

// `offset` is where the record's tag was in the file that it was read from, or 0 if it's new.
pub data Record { body: Body, offset: Int = 0 }

pub type Body =
  | group(Kind, List<Record>)
  | number(Kind, Int)
  | text(Kind, List<u8>)
  // A record that isn't looked into: its tag is unknown, it's in a group where it doesn't belong,
  // it's a number of the wrong size, or it's a table entry with a bad length inside.
  | raw(u16, List<u8>)

pub fn group(kind: Kind, take children: List<Record>) -> Record {
  Record { body: :group(kind, children) }
}

pub fn number(kind: Kind, value: Int) -> Record { Record { body: :number(kind, value) } }
pub fn text(kind: Kind, value: [u8]) -> Record { Record { body: :text(kind, copy value) } }
pub fn raw(tag: u16, bytes: [u8]) -> Record { Record { body: :raw(tag, copy bytes) } }

pub fn Record.tag(self) -> u16 {
  match @body {
    :group(kind, _) | :number(kind, _) | :text(kind, _) => kind.tag
    :raw(tag, _) => tag
  }
}

pub fn Record.children(self) -> [Record] {
  if @body is :group(_, children) { children } else { [] }
}

pub fn Record.is_group(self, kind: Kind) -> Bool { @body is :group(found, _) and found == kind }
