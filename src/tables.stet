// What the header's tables say that each code stands for.
import ./codes { Code }
import ./fault { Fault }
import ./fields
import ./record { Record }

pub type Meaning = good(Int) | bad | undefined

pub type Tables { meanings: Map<Code, Meaning> }

pub fn Tables.new(header: Record) -> Tables {
  // What a code means depends on the entries that have that code, and on no others.
  claim every code: Code {
    result.look_up(code) == meaning_of_all(codes.entries_for(header.children(), code), code)
  }

  var meanings = Map<Code, Meaning>()
  for index, entry in header.children() {
    invariant every code: Code {
      (meanings.get(code) else :undefined)
        == meaning_of_all(codes.entries_for(header.children()[..index], code), code)
    }

    invariant every code: Code {
      meanings.has(code) == (codes.entries_for(header.children()[..index], code).size > 0)
    }

    code = codes.defined_by(entry) else continue
    meanings[code] = if meanings.has(code) { :bad } else { meaning_of(entry, code) }
  }

  Tables { meanings }
}

spec fn meaning_of_all(entries: [Record], code: Code) -> Meaning {
  if entries.size == 0 { return :undefined }
  if entries.size == 1 { meaning_of(entries[0], code) } else { :bad }
}

fn meaning_of(entry: Record, code: Code) -> Meaning {
  value = fields.sound_number(entry, code.table.value) else return :bad
  if fields.faults(entry).is_empty() { :good(value.value) } else { :bad }
}

pub fn Tables.look_up(self, code: Code) -> Meaning { @meanings.get(code) else :undefined }

// Returns the faults in the header's table entries, with their paths.
pub fn entry_faults(header: Record) -> List<Fault> {
  var found = List<Fault>(), definitions = Map<Code, Int>()
  for code in header.children().filter_map(entry => codes.defined_by(entry)) {
    definitions.increment(code)
  }

  for entry in header.children() {
    found.append(fields.faults(entry))
    if codes.is_entry(entry) and entry.body is :raw(_, _) {
      found.push(fault.at(entry.offset, :bad_length, "a field runs past the end of the entry"))
    }

    if codes.defined_by(entry) is some(code) and definitions[code] > 1 {
      detail = "{definitions[code]} entries have the code {code.number}"
      found.push(fault.at(entry.offset, :duplicate_code, detail))
    }
  }

  fault.locate(found, header)
}
