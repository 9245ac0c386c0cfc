// What the header's tables say that each code stands for.
import ./codes { Code }
import ./fault { Fault }
import ./fields
import ./record { Record }

pub type Meaning = good(Int) | bad | undefined

// What a code means depends on the entries that have that code, and on no others.
pub spec fn meaning_in(header: Record, code: Code) -> Meaning {
  meaning_of_all(codes.entries_for(header.children(), code), code)
}

spec fn meaning_of_all(entries: [Record], code: Code) -> Meaning {
  if entries.size == 0 { return :undefined }
  if entries.size > 1 or not fields.is_sound(entries[0]) { return :bad }
  value = fields.number_in(entries[0].children(), code.table.value) else return :bad
  :good(value)
}

pub type Tables { meanings: Map<Code, Meaning>, pub readonly header: ProofOnly<Record> }
  claim every code: Code {
    (@meanings.get(code) else :undefined) == meaning_in(@header, code)
  }

pub fn Tables.new(header: Record) -> Tables {
  claim result.header == header

  var meanings = Map<Code, Meaning>()
  for index, entry in header.children() {
    invariant every code: Code {
      (meanings.get(code) else :undefined)
        == meaning_of_all(codes.entries_for(header.children()[..index], code), code)
    }

    invariant every code: Code {
      meanings.has(code) == (codes.entries_for(header.children()[..index], code).size > 0)
    }

    code = codes.defined_by(entry) else continue
    meanings[code] = if meanings.has(code) { :bad } else { meaning_of(entry, code) }
  }

  Tables { meanings, header: proof_only(header) }
}

fn meaning_of(entry: Record, code: Code) -> Meaning {
  value = fields.sound_number(entry, code.table.value) else return :bad
  if fields.faults(entry).is_empty() { :good(value.value) } else { :bad }
}

pub fn Tables.look_up(self, code: Code) -> Meaning {
  claim result == meaning_in(@header, code)

  @meanings.get(code) else :undefined
}

// Whether a field of the header is free of the faults that an entry can have.
pub spec fn is_sound_entry(entry: Record, header: Record) -> Bool {
  fields.is_sound(entry)
    and not (codes.is_entry(entry) and entry.body is :raw(_, _))
    and if codes.defined_by(entry) is some(code) {
      codes.entries_for(header.children(), code).size == 1
    } else {
      true
    }
}

// Returns the faults in the header's table entries, with their paths.
pub fn entry_faults(header: Record) -> List<Fault> {
  claim result.is_empty() == every entry in header.children() { is_sound_entry(entry, header) }

  var found = List<Fault>(), definitions = Map<Code, Int>()
  for index, entry in header.children() {
    invariant every code: Code {
      (definitions.get(code) else 0) == codes.entries_for(header.children()[..index], code).size
    }

    if codes.defined_by(entry) is some(code) { definitions.increment(code) }
  }

  for index, entry in header.children() {
    invariant found.is_empty()
      == every earlier in header.children()[..index] { is_sound_entry(earlier, header) }

    found.append(fields.faults(entry))
    if codes.is_entry(entry) and entry.body is :raw(_, _) {
      found.push(fault.at(entry.offset, :bad_length, "a field runs past the end of the entry"))
    }

    if codes.defined_by(entry) is some(code) and definitions[code] > 1 {
      detail = "{definitions[code]} entries have the code {code.number}"
      found.push(fault.at(entry.offset, :duplicate_code, detail))
    }
  }

  fault.locate(found, header)
}

// A code whose entries changed only in their codes is as good as it was, and has the same value.
pub proof fn meaning_follows(old_header: Record, code: Code, new_header: Record, new_code: Code) {
  require new_code.table == code.table, meaning_in(old_header, code) is :good(_)

  spec before = codes.entries_for(old_header.children(), code)
  spec after = codes.entries_for(new_header.children(), new_code)

  require codes.each_differs_only_in_codes(before, after)

  claim meaning_in(new_header, new_code) == meaning_in(old_header, code)

  fields.stays_sound(before[0], after[0])
  fields.number_follows(before[0].children(), after[0].children(), code.table.value)
}
