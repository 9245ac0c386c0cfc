// What the batches that were accepted earlier say about one new batch. It keeps nothing else of
// them but a few bytes each, by which it knows a copy.
import ./batch { Batch }
import ./booking { Booking, Identity, Side }
import ./fields
import ./record { Record }
import ./sequencing { Sequence, sequence_of }
import ./tables { Tables }

data Carriers { sender: List<u8>, recipient: List<u8> }

// How often a call was accepted on one side, and the highest sequence number that has it there.
data Tally { times: Int = 0, highest_batch: Int = 0 }
data Account { bills: Tally = Tally {}, credits: Tally = Tally {} }

// The SHA-256 of an accepted file.
pub type Digest = [u8; 32]

// What a copy of a split shares with it. The digest alone isn't enough, since two of the partner's
// batches can make the same accepted file if they're given the same number.
pub data Fingerprint { digest: Digest, sent_sequence: Sequence }

pub type History {
  carriers: Carriers? = none,                           // the new batch's, unless either is faulty
  sequence: Sequence? = none,                           // the new batch's, unless it's faulty
  accounts: Map<Identity, Account> = Map(),             // for just the new batch's calls
  pub readonly fingerprints: Set<Fingerprint> = Set(),  // of the batches that count
  digests: Set<Digest> = Set(),                         // those in `fingerprints`
  pub readonly has_sequence: Bool = false,
  pub readonly counted: ProofOnly<List<Batch>> = proof_only([]),
}
  claim @fingerprints.size == @counted.size
  claim every digest: Digest { @digests.has(digest) == has_digest(@fingerprints, digest) }
  claim @has_sequence
    == (@sequence is not none
      and any earlier in @fingerprints { earlier.sent_sequence == @sequence })
  claim every identity, account in @accounts {
    account.bills.times == times_in(@counted, Booking { identity, side: :bill })
      and account.credits.times == times_in(@counted, Booking { identity, side: :credit })
  }

// The partner's number for an accepted batch is in its split's sent_sequence.txt, if it has one.
pub spec fn fingerprint_of(
  accepted: Batch,
  digest: Digest,
  sent_sequence: Sequence?,
) -> Fingerprint? {
  Fingerprint { digest, sent_sequence: try (sent_sequence else sequence_of(accepted)) }
}

spec fn has_digest(fingerprints: Set<Fingerprint>, digest: Digest) -> Bool {
  any earlier in fingerprints { earlier.digest == digest }
}

// How many calls in these batches make this booking.
pub spec fn times_in(batches: [Batch], booked: Booking) -> Int {
  claim result >= 0

  batches.sum(batch => booking.all_in(batch.calls, batch.header).count(other => other == booked))
}

// Whether two batches have the same sound sender, and the same sound recipient.
pub spec fn have_same_carriers(first: Batch, second: Batch) -> Bool {
  carriers_in(first.header) is not none and carriers_in(first.header) == carriers_in(second.header)
}

spec fn carriers_in(header: Record) -> Carriers? {
  Carriers {
    sender: try fields.text_in(header.children(), :sender),
    recipient: try fields.text_in(header.children(), :recipient),
  }
}

// Whether a history was made for this batch, so that it has looked for its number and its calls.
pub spec fn History.is_of(self, batch: Batch) -> Bool {
  @carriers == carriers_in(batch.header)
    and @sequence == sequence_of(batch)
    and every booked in booking.all_in(batch.calls, batch.header) { @accounts.has(booked.identity) }
}

// A history in which no batch counts.
pub fn History.empty() -> History {
  claim result.counted.size == 0

  History {}
}

// A history of this batch, with no earlier batches yet.
pub fn History.new(batch: Batch) -> History {
  claim result.is_of(batch) and result.counted.size == 0

  tables = Tables(batch.header)
  var accounts = Map<Identity, Account>()
  for call in batch.calls {
    if booking.of(call, tables) is some(booked) { accounts[booked.identity] = Account {} }
  }

  History { accounts, carriers: carriers_of(batch.header), sequence: sequencing.of(batch) }
}

// Adds a batch that has no faults but duplicate calls, if it has the same sender and recipient and
// isn't a copy of one that's been added. Add all those that have a sent_sequence.txt first, since
// one without is a copy of any that has its digest.
pub fn History.add(edit self, earlier: Batch, digest: Digest, sent_sequence: Sequence? = none) {
  spec added = fingerprint_of(earlier, digest, sent_sequence)
  spec is_copy = (added is some(known) and (old @fingerprints).has(known))
    or (sent_sequence is none and has_digest(old @fingerprints, digest))
  claim every batch: Batch {
    if (old self).is_of(batch) {
      is_new = have_same_carriers(batch, earlier) and not is_copy
      @is_of(batch)
        and @counted == (if is_new { old @counted + [earlier] } else { old @counted })
        and every other: Fingerprint {
          @fingerprints.has(other)
            == ((old @fingerprints).has(other) or (is_new and other == added))
        }
    }
  }

  claim if is_copy { identical(self, old self) }

  if @carriers is none or carriers_of(earlier.header) != @carriers { return }
  stated = sequencing.of(earlier) else panic("a batch with no faults has a sequence number")
  sequence = sent_sequence else stated
  fingerprint = Fingerprint { digest, sent_sequence: sequence }
  if @fingerprints.has(fingerprint) or (sent_sequence is none and @digests.has(digest)) { return }
  @fingerprints.add(fingerprint)
  @digests.add(digest)
  @counted = proof_only(@counted + [earlier])
  if sequence == @sequence { @has_sequence = true }

  tables = Tables(earlier.header)
  for index, call in earlier.calls {
    invariant every identity: Identity { @accounts.has(identity) == (old @accounts).has(identity) }
    invariant every identity, account in @accounts {
      before = (old @accounts)[identity]
      done = booking.all_in(earlier.calls[..index], earlier.header)
      account.bills.times == before.bills.times + booking.times_among(done, identity, :bill)
        and account.credits.times
          == before.credits.times + booking.times_among(done, identity, :credit)
    }

    booked = booking.of(call, tables) else panic("a call with no faults has all of its fields")
    edit account = @accounts.get(booked.identity) else continue
    edit tally = if booked.side == :bill { account.bills } else { account.credits }
    tally.times += 1
    tally.highest_batch = max(tally.highest_batch, sequence)
  }
}

// Accepted files that are byte for byte the same are one batch here, whatever they were sent as.
pub fn History.batch_count(self) -> Int { @digests.size }

// The side on which the counts say that a call was last accepted.
pub spec fn History.last_side(self, identity: Identity) -> Side? {
  if not @accounts.has(identity) { return none }
  bills = times_in(@counted, Booking { identity, side: :bill })
  credits = times_in(@counted, Booking { identity, side: :credit })
  if bills > credits { :bill } else if credits > 0 { :credit } else { none }
}

// If one of the new batch's calls was last accepted on this side, returns the highest sequence
// number that has it there.
pub fn History.batch_that_has(self, booked: Booking) -> Int? {
  claim (result is not none) == (@last_side(booked.identity) == booked.side)

  account = try @accounts.get(booked.identity)
  is_billed = account.bills.times > account.credits.times
  match booked.side {
    :bill if is_billed => account.bills.highest_batch
    :credit if not is_billed and account.credits.times > 0 => account.credits.highest_batch
    else => none
  }
}

fn carriers_of(header: Record) -> Carriers? {
  claim result == carriers_in(header)

  Carriers {
    sender: try fields.sound_text(header, :sender),
    recipient: try fields.sound_text(header, :recipient),
  }
}
