// A second, plain reading of FORMAT.md, for the tests to compare with. It works on bytes and tag
// numbers, and must call none of the program's own code.
import codec
import random

pub data Node { tag: Int, offset: Int, content: List<u8> }

fn parse(bytes: [u8], base: Int) -> List<Node> {
  var nodes = List<Node>(), at = 0
  while at < bytes.size {
    end = at + 6 + Int(bytes.load_be32(at + 2))
    nodes.push(Node {
      tag: bytes.load_be16(at),
      offset: base + at,
      content: copy bytes[at + 6..end],
    })

    at = end
  }

  nodes
}

pub fn is_whole(bytes: [u8]) -> Bool {
  if bytes.size < 6 { return bytes.is_empty() }
  end = 6 + Int(bytes.load_be32(2))
  end <= bytes.size and is_whole(bytes[end..])
}

// The records that come before any whose length is bad.
pub fn whole_records(bytes: [u8], base: Int) -> List<Node> {
  var end = 0
  while bytes.be32(end + 2) is some(length) and end + 6 + Int(length) <= bytes.size {
    end += 6 + Int(length)
  }

  parse(bytes[..end], base)
}

pub fn is_group(tag: Int) -> Bool { tag is 0x01..=0x03 | 0x20 | 0x30 | 0x40 | 0x60 | 0x70 }
pub fn is_code(tag: Int) -> Bool { tag is 0x21 | 0x31 | 0x41 }

pub fn top(file: [u8], tag: Int) -> List<Node> {
  parse(file[4..], 4).filter(node => node.tag == tag)
}

// The tag, the length and the content of the record at this offset.
pub fn bytes_at(file: [u8], offset: Int) -> List<u8> {
  copy file[offset..offset + 6 + Int(file.load_be32(offset + 2))]
}

pub fn Node.all(self) -> List<Node> { parse(@content, @offset + 6) }
pub fn Node.tagged(self, tag: Int) -> List<Node> { @all().filter(node => node.tag == tag) }

pub fn Node.number(self) -> Int {
  if @content.size == 4 { i32.wrap(@content.load_be32(0)) } else { Int.wrap(@content.load_be64(0)) }
}

pub fn Node.int32s(self, tag: Int) -> List<Int> {
  @tagged(tag).filter(node => node.content.size == 4).map(node => node.number())
}

// The four numbers that a trailer should state.
pub fn true_totals(file: [u8]) -> List<Int> {
  calls = top(file, 0x02)
  charges = calls.flat_map(call => call.tagged(0x60))
  amount = charges.sum(charge => charge.int32s(0x62).sum())
  tax = charges.flat_map(charge => charge.tagged(0x70)).sum(tax => tax.int32s(0x71).sum())
  [calls.size, charges.size, amount, tax]
}

pub fn stated_totals(file: [u8]) -> List<Int> {
  top(file, 0x03)[0].all()[..4].map(node => node.number())
}

// Whether a file has just the entries that its calls use, numbered from 1 in each table's order.
pub fn is_renumbered(file: [u8]) -> Bool {
  used = top(file, 0x02).flat_map(call => codes_in(call))
  [0x21, 0x31, 0x41].all(tag => {
    var defined = List<Int>()
    for entry in top(file, 0x01)[0].tagged(tag - 1) {
      [code] = entry.int32s(tag) else return false
      defined.push_unique(code)
    }

    defined == List.filled_by(defined.size, index => index + 1)
      and defined.all(code => used.any(node => node.tag == tag and node.number() == code))
  })
}

// A fault, as a return file lists it.
pub data Listed { scope: Text, reason: Text, path: Text, offset: Int, returned_call: Int? }

pub fn faults(return_file: [u8]) -> List<Listed> {
  top(return_file, 0x04).map(fault => Listed {
    scope: fault.tagged(0x90)[0].content.utf8_lossy(),
    reason: fault.tagged(0x91)[0].content.utf8_lossy(),
    path: fault.tagged(0x92)[0].content.utf8_lossy(),
    offset: fault.tagged(0x93)[0].number(),
    returned_call: fault.tagged(0x95).first()?.number(),
  })
}

const named_tags = """
  01=header 02=call 03=trailer 04=fault 05=original
  10=sender 11=recipient 12=sequence 13=currency 14=cutoff
  20=exchange_rate 21=rate_code 22=rate 30=tax_rate 31=tax_code 32=millionths
  40=time_offset 41=offset_code 42=minutes 50=subscriber 51=start 52=duration
  60=charge 61=local_amount 62=amount 70=tax 71=tax_amount
  80=call_count 81=charge_count 82=total_amount 83=total_tax
  90=scope 91=reason 92=path 93=offset 94=detail 95=returned_call
  """

pub fn known_tags() -> List<Int> {
  named_tags.words().filter_map(word => try word[..2].parse_digits(16))
}

pub fn tag_named(name: Str) -> Int? {
  named = try named_tags.words().first_where(word => word[3..] == name)
  try named[..2].parse_digits(16)
}

// Follows a path such as /call[3]/duration, and returns none if there's no such record.
pub fn offset_at(file: [u8], path: Str) -> Int? {
  var node = Node { tag: 0, offset: -2, content: copy file[4..] }
  for step in path.trim_prefix("/").split('/') {
    (name, rest) = step.cut('[')
    position = try (rest else "1]").trim_suffix("]").to_int()
    node = copy try node.tagged(try tag_named(name)).get(position - 1)
  }

  node.offset
}

// Spells out each call of a file, with every code replaced by the entries that it points to.
pub fn meanings(file: [u8]) -> List<Text> {
  header = top(file, 0x01)[0]
  top(file, 0x02).map(call => spelled_out(call, header))
}

fn spelled_out(group: Node, header: Node) -> Text {
  parts = group.all().map(node => match (group.tag, node.tag) {
    (0x02, 0x60) | (0x60, 0x70) => spelled_out(node, header)
    (0x02, 0x41) | (0x60, 0x21) | (0x70, 0x31) if node.content.size == 4 => pointed_to(node, header)
    else =>
      "{node.tag}:{codec.hex(node.content)}{codes_in(node).map(code => pointed_to(code, header))}"
  })

  "{group.tag}({parts.join(" ")})"
}

// The codes that a sender would see in a record, whatever their size and wherever they are.
fn codes_in(node: Node) -> List<Node> {
  if is_code(node.tag) { return [node] }
  if not is_group(node.tag) { return [] }
  whole_records(node.content, node.offset + 6).flat_map(field => codes_in(field))
}

// A code of the wrong size is taken for the number in its last four bytes.
fn pointed_to(code: Node, header: Node) -> Text {
  number =
    Node { ..code, content: copy concat([[0, 0, 0, 0], code.content]).last_items(4) }.number()

  // An entry's tag is one less than its code's.
  entries = header.tagged(code.tag - 1)
    .filter(entry => is_whole(entry.content) and entry.int32s(code.tag) == [number])
  "{code.tag}->{entries.map(entry => entry.all().map(field => without_code(field, code.tag)))}"
}

fn without_code(field: Node, code_tag: Int) -> Text {
  if field.tag == code_tag and field.content.size == 4 {
    "code"
  } else {
    "{field.tag}:{codec.hex(field.content)}"
  }
}

pub fn wrap(tag: u16, content: [u8]) -> List<u8> {
  concat([tag.be_bytes(), u32(content.size).be_bytes(), content])
}

fn int32(tag: u16, value: Int) -> List<u8> { wrap(tag, u32.wrap(value).be_bytes()) }
fn int64(tag: u16, value: Int) -> List<u8> { wrap(tag, u64.wrap(value).be_bytes()) }

pub fn scaled(value: Int, by: Int, over: Int) -> Int {
  value.sign() * Int((i128(value.abs()) * by + over / 2) / over)
}

// `value` is none unless the code has one entry, and that's good.
data Choice { code: Int, value: Int? }

// A call is sound if it has no fault, apart from being a duplicate.
pub data Made { file: List<u8>, is_sound: List<Bool> }

type Maker { rng: random.Rng, entries: List<List<u8>> = [], is_sound: Bool = true }

// Makes a batch with a sound header and trailer, in which any entry or call may be faulty.
pub fn make(seed: Int, sequence: Int = 1, sender: Str = "AAAA1") -> Made {
  var maker = Maker { rng: random.new(seed) }
  rates = maker.table(0x20, 1, 3_000_000_000)
  taxes = maker.table(0x30, 0, 1_000_000)
  offsets = maker.table(0x40, -720, 840)
  own = [
    wrap(0x10, sender),
    wrap(0x11, "BBBB2"),
    int32(0x12, sequence),
    wrap(0x13, "EUR"),
    int64(0x14, 100_000),
  ]
  var file = concat(["RBAT", maker.group(0x01, maker.entries + own)]), is_sound = List<Bool>()
  for _ in 0..maker.rng.below(8) {
    maker.is_sound = true
    file.extend(maker.call(rates, taxes, offsets))
    is_sound.push(maker.is_sound)
  }

  due = true_totals(file)
  file.extend(maker.group(0x03, [
    int64(0x80, due[0]),
    int64(0x81, due[1]),
    int64(0x82, due[2]),
    int64(0x83, due[3]),
  ]))
  Made { file, is_sound }
}

// Returns a file with a new trailer that states its true totals.
pub fn with_true_trailer(file: [u8]) -> List<u8> {
  due = true_totals(file)
  stated = [0, 1, 2, 3].flat_map(index => int64(0x80 + u16(index), due[index]))
  concat([file[..top(file, 0x03)[0].offset], wrap(0x03, stated)])
}

// Returns a batch with its sequence number patched, as if by hand.
pub fn with_sequence(file: [u8], sequence: Int) -> List<u8> {
  at = top(file, 0x01)[0].tagged(0x12)[0].offset
  concat([file[..at], int32(0x12, sequence), file[at + 10..]])
}

// Shuffles the fields, and sometimes adds an unknown one.
fn Maker.group(edit self, tag: u16, take fields: List<List<u8>>) -> List<u8> {
  if @rng.below(4) == 0 { fields.push(wrap(0x7f00, int32(0x21, @rng.below(4)))) }
  @rng.shuffle(edit fields)
  wrap(tag, fields.flat_map(field => field))
}

// The codes overlap with those that renumbering gives out.
fn Maker.table(edit self, tag: u16, low: Int, high: Int) -> List<Choice> {
  var choices = List<Choice>()
  for code in [3, 1, -9, 2, 700] {
    value = @rng.between(low, high)
    luck = @rng.below(24)
    values: List<Int> = match luck {
      0 => []
      1 => [low - 1]
      2 => [value, high]
      else => [value]
    }

    for each_value in values {
      var fields: List<List<u8>> = [int32(tag + 1, code)]
      if tag == 0x20 {
        fields += [wrap(0x13, "USD"), int64(0x22, each_value)]
      } else {
        fields.push(int32(tag + 2, each_value))
      }

      entry = @group(tag, fields)
      @entries.push(entry)
    }

    choices.push(Choice { code, value: if luck > 2 { some(value) } else { none } })
  }

  choices
}

// Returns a code and its value, or for a code that spoils the call, any value.
fn Maker.choose(edit self, choices: [Choice]) -> (Int, Int) {
  choice = choices[@rng.below(choices.size)]
  if choice.value is none { @is_sound = false }
  (choice.code, choice.value else 1)
}

// Returns 0, or now and then 1, which spoils the call.
fn Maker.slip(edit self) -> Int {
  if @rng.below(40) > 0 { return 0 }
  @is_sound = false
  1
}

// The calls differ only in their durations, so some are the same call.
fn Maker.call(edit self, rates: [Choice], taxes: [Choice], offsets: [Choice]) -> List<u8> {
  (code, minutes) = @choose(offsets)
  start = 100_000 + minutes * 60 + @slip()
  var fields: List<List<u8>> = [wrap(0x50, "123456"), int64(0x51, start), int32(0x41, code)]
  if @slip() == 0 { fields.push(int32(0x52, @rng.below(4))) }
  sign = if @rng.below(3) == 0 { -1 } else { 1 }
  for _ in 0..@rng.between(1, 2) { fields.push(@charge(rates, taxes, sign)) }
  @group(0x02, fields)
}

fn Maker.charge(edit self, rates: [Choice], taxes: [Choice], sign: Int) -> List<u8> {
  (rate_code, rate) = @choose(rates)
  local = sign * @rng.between(-100_000, 700_000_000)
  amount = scaled(local, rate, 1_000_000_000) + @slip()
  var fields: List<List<u8>> = [int32(0x61, local), int32(0x21, rate_code), int32(0x62, amount)]
  if @slip() == 1 { fields.push(int32(0x62, -amount)) }
  for _ in 0..@rng.below(3) {
    (tax_code, millionths) = @choose(taxes)
    tax = scaled(amount, millionths, 1_000_000) - @slip()
    fields.push(@group(0x70, [int32(0x31, tax_code), int32(0x71, tax)]))
  }

  @group(0x60, fields)
}
