// Why a sound header has a number, and is the same in every other way with a new one.
part of sequencing

pub proof fn is_in_sound_header(sent: Batch) {
  require sent.is_parsed(), fields.is_sound(sent.header)
  claim sequence_of(sent) is not none

  fields.has_its_number(sent.header.children(), :header, :sequence)
}

proof fn entries_are_untouched(own: [Record], sequence: Sequence, code: Code) {
  claim codes.entries_for(all_with_sequence(own, sequence), code) == codes.entries_for(own, code)

  if own.size > 0 { entries_are_untouched(own[..own.size - 1], sequence, code) }
}

pub proof fn keeps_entries(header: Record, sequence: Sequence?) {
  claim codes.have_same_entries(header, with_sequence(header, sequence))

  if sequence is some(number) {
    prove every code: Code {
      codes.entries_for(all_with_sequence(header.children(), number), code)
        == codes.entries_for(header.children(), code)
    } by {
      entries_are_untouched(header.children(), number, code)
    }
  }
}

proof fn tags_are_untouched(own: [Record], sequence: Sequence, tag: u16) {
  claim all_with_sequence(own, sequence).count(field => field.tag() == tag)
    == own.count(field => field.tag() == tag)
  claim if tag != Kind.sequence.tag {
    all_with_sequence(own, sequence).filter(field => field.tag() == tag)
      == own.filter(field => field.tag() == tag)
  }

  if own.size > 0 { tags_are_untouched(own[..own.size - 1], sequence, tag) }
}

pub proof fn keeps_field(header: Record, sequence: Sequence?, kind: Kind) {
  require kind is :sender | :recipient | :cutoff

  spec after = with_sequence(header, sequence).children()
  claim fields.text_in(after, kind) == fields.text_in(header.children(), kind)
  claim fields.number_in(after, kind) == fields.number_in(header.children(), kind)

  if sequence is some(number) { tags_are_untouched(header.children(), number, kind.tag) }
}

pub proof fn has_the_number(header: Record, sequence: Sequence) {
  require fields.number_in(header.children(), :sequence) is not none
  claim fields.number_in(with_sequence(header, sequence).children(), :sequence) == sequence

  tags_are_untouched(header.children(), sequence, Kind.sequence.tag)
  if header.children().find_where(field => field.tag() == Kind.sequence.tag) is some(index) {
    fields.number_is_at(header.children(), :sequence, index)
    fields.number_is_at(all_with_sequence(header.children(), sequence), :sequence, index)
  }
}

pub proof fn stays_sound(header: Record, sequence: Sequence?) {
  require header.is_group(:header), fields.is_sound(header)
  claim with_sequence(header, sequence).is_group(:header)
  claim fields.is_sound(with_sequence(header, sequence))

  if sequence is some(number) {
    spec after = all_with_sequence(header.children(), number)
    prove every member in layout.members(:header) { fields.comes_as_it_should(member, after) } by {
      tags_are_untouched(header.children(), number, member.tag)
    }
  }
}

pub proof fn stays_parsed(header: Record, sequence: Sequence?) {
  require batch.is_header(header)
  claim batch.is_header(with_sequence(header, sequence))
}

proof fn own_fields_get_the_sequence(own: [Record], sequence: Sequence) {
  claim all_with_sequence(own, sequence).filter(field => not codes.is_entry(field))
    == all_with_sequence(own.filter(field => not codes.is_entry(field)), sequence)

  if own.size > 0 { own_fields_get_the_sequence(own[..own.size - 1], sequence) }
}

// Setting a part's sequence is like making it from a batch that was sent with that number.
pub proof fn stays_made_of(part: Batch, header: Record, kept: [Record], sequence: Sequence) {
  require is_made_of(part, header, kept)

  spec after = Batch { ..part, header: with_sequence(part.header, sequence) }
  claim is_made_of(after, with_sequence(header, sequence), kept)

  keeps_entries(header, sequence)

  // The prover finds this one by itself, but the codes need both headers' entries.
  keeps_entries(part.header, sequence)
  prove every i in 0..kept.size {
    codes.point_to_the_same(kept[i], with_sequence(header, sequence), part.calls[i], after.header)
  } by {
    codes.only_entries_are_pointed_to(
      kept[i],
      header,
      part.calls[i],
      part.header,
      with_sequence(header, sequence),
      after.header,
    )
  }

  own_fields_get_the_sequence(header.children(), sequence)
  own_fields_get_the_sequence(part.header.children(), sequence)
}
