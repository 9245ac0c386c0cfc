// Gives the codes that one file uses new numbers, from 1 in each table.
import ./codes { Code, Table }
import ./record { Record }
import ./totals

pub type Numbering { numbers: Map<Code, Int> = Map(), highest: Map<Table, Int> = Map() }

// Numbers the codes in the order of their first appearance.
pub fn Numbering.new(used: [Code]) -> Numbering {
  var numbering = Numbering {}
  for code in used { numbering.add(code) }
  numbering
}

fn Numbering.add(edit self, code: Code) {
  if @numbers.has(code) { return }
  next = (@highest.get(code.table) else 0) + 1
  @highest[code.table] = next
  @numbers[code] = next
}

// Returns a record with the new number in each of its code fields, at any depth.
pub fn Numbering.apply(self, record: Record) -> Record {
  claim codes.differ_only_in_codes(record, result)
  claim totals.sum_in(result, :amount) == totals.sum_in(record, :amount)
  claim totals.sum_in(result, :tax_amount) == totals.sum_in(record, :tax_amount)

  match record.body {
    :group(kind, children) => Record {
      body: :group(kind, children.map(child => @apply(child))),
      offset: record.offset,
    }
    :number(kind, _) if codes.code_at(record) is some(code) => {
      number = @numbers.get(code) else panic("every code that's kept has been numbered")
      Record { body: :number(kind, number), offset: record.offset }
    }
    else => record
  }
}
