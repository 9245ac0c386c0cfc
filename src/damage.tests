// Changes whole fields of a batch and mends the lengths around them, which random bytes seldom do.
import random
import ./model { Node, is_group, wrap }

pub type Change =
  | drop
  | double
  | triple
  | grow
  | widen
  | shrink
  | fill(u8)
  | nudge
  | retag(u16)
  | add(List<u8>)

pub const plain_changes: [Change] = [
  :drop,
  :double,
  :triple,
  :grow,
  :widen,
  :shrink,
  :fill(0),
  :fill(0x7f),
  :fill(0xff),
  :nudge,
]

// The offsets of the records below the top level.
pub fn fields(file: [u8]) -> List<Int> {
  top_level(file).flat_map(node => below(node)).map(field => field.offset)
}

// The records at any depth.
pub fn records(file: [u8]) -> List<Node> { top_level(file).flat_map(node => below(node) + [node]) }

fn top_level(file: [u8]) -> List<Node> { [0x01, 0x02, 0x03].flat_map(tag => model.top(file, tag)) }

fn below(node: Node) -> List<Node> {
  if not is_group(node.tag) { return [] }
  node.all().flat_map(field => below(field) + [field])
}

// Returns a file with a change made to the record at each of these offsets.
pub fn apply(file: [u8], changes: Map<Int, Change>) -> List<u8> {
  concat(["RBAT", top_level(file).flat_map(node => rewritten(node, changes))])
}

// Returns a file with a copy of a record at the end of a group.
pub fn copy_into(file: [u8], record: Node, group: Node) -> List<u8> {
  apply(file, Map.of_pairs([(group.offset, Change.add(wrap(u16(record.tag), record.content)))]))
}

fn rewritten(node: Node, changes: Map<Int, Change>) -> List<u8> {
  var content = copy node.content, tag = u16(node.tag), times = 1
  if is_group(node.tag) {
    content = node.all().flat_map(field => rewritten(field, changes))
  }

  change = changes.get(node.offset) else return wrap(tag, content)
  match change {
    :drop => times = 0
    :double => times = 2
    :triple => times = 3
    :grow => content.push(content.last() else 0)
    :widen => content = concat([[0, 0, 0, 0], content])
    :shrink => _ = content.pop()
    :fill(byte) => content = content.map(_ => byte)
    :nudge => if not content.is_empty() { content[content.size - 1] ^= 1 }
    :retag(other) => tag = other
    :add(bytes) => content.extend(bytes)
  }

  List.filled(times, wrap(tag, content)).flat_map(bytes => bytes)
}

// Changes about one field in `one_in`.
pub fn at_random(file: [u8], seed: Int, one_in: Int) -> List<u8> {
  var rng = random.new(seed), changes = Map<Int, Change>()
  tags = model.known_tags() + [0x7f01]
  for offset in fields(file) {
    if rng.below(one_in) > 0 { continue }
    changes[offset] = plain_changes.get(rng.below(plain_changes.size + 2))
      else :retag(u16(tags[rng.below(tags.size)]))
  }

  apply(file, changes)
}
