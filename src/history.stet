// Which earlier batches count, and what they say about one new batch.
//
// An accepted file in the history's folder counts if it has the new batch's sender and recipient,
// and isn't a copy of one that counts. `History.is_copy` says what a copy is.
import sha256
import ./batch { Batch }
import ./booking { Booking, Identity, Side }
import ./check
import ./fault { Fault }
import ./fields
import ./history_folder { FaultyHistory, HistoryFolder }
import ./record { Record }
import ./sequencing { Sequence, sequence_of }
import ./tables { Tables }

data Carriers { sender: List<u8>, recipient: List<u8> }

// How often a call was accepted on one side, and the highest sequence number that has it there.
data Tally { times: Int = 0, highest_batch: Int = 0 }
data Account { bills: Tally = Tally {}, credits: Tally = Tally {} }

// The SHA-256 of an accepted file.
pub type Digest = [u8; 32]

// It keeps only a few bytes of each earlier batch.
pub type History {
  carriers: Carriers? = none,                // the new batch's, unless either is faulty
  sequence: Sequence? = none,                // the new batch's, unless it's faulty
  accounts: Map<Identity, Account> = Map(),  // for just the new batch's calls

  // The partner's numbers for each accepted file that counts. Two of their batches can make the
  // same file, if I give both one number.
  sent_sequences: Map<Digest, Set<Sequence>> = Map(),
  pub readonly has_sequence: Bool = false,
  pub readonly counted: ProofOnly<List<Batch>> = proof_only([]),
}
  claim @sent_sequences.values().sum(numbers => numbers.size) == @counted.size
  claim every _, numbers in @sent_sequences { numbers.size > 0 }
  claim @has_sequence
    == (@sequence is some(own) and any _, numbers in @sent_sequences { numbers.has(own) })
  claim every identity, account in @accounts {
    account.bills.times == times_in(@counted, Booking { identity, side: :bill })
      and account.credits.times == times_in(@counted, Booking { identity, side: :credit })
  }

// Whether a history was made for this batch, so that it has looked for its number and its calls.
pub spec fn History.is_of(self, batch: Batch) -> Bool {
  @carriers == carriers_in(batch.header)
    and @sequence == sequence_of(batch)
    and every booked in booking.all_in(batch.calls, batch.header) { @accounts.has(booked.identity) }
}

// A history in which no batch counts.
pub fn History.empty() -> History {
  claim result.counted.size == 0

  History {}
}

// A history of this batch, with no earlier batches yet.
fn History.new(batch: Batch) -> History {
  claim result.is_of(batch) and result.counted.size == 0

  tables = Tables(batch.header)
  var accounts = Map<Identity, Account>()
  for call in batch.calls {
    if booking.of(call, tables) is some(booked) { accounts[booked.identity] = Account {} }
  }

  History { accounts, carriers: carriers_of(batch.header), sequence: sequencing.of(batch) }
}

// ## Which earlier batches count

// Reads the history of the batch in `file`, if there's a folder to read it from. Only one batch is
// taken apart at a time, so the caller reads `file` again afterward.
pub fn History.read(path: Path?, file: [u8]) -> History {
  claim never uses files except [files.read]
  claim if succeeds and path is not none and batch.read(file) returns sent { result.is_of(sent) }

  // Those with no sent_sequence.txt go last, since each may be a copy of one that has it.
  claim before History.add(_, _, _, number) {
    if number is not none { History.add(sent_sequence: none) never called }
  }

  folder = HistoryFolder.open(path else return History.empty())
  var history = History(batch.read(file)) catch _ { History.empty() }
  for saved in folder.find_splits().sorted_by(saved => saved.sent_sequence is none) {
    accepted = folder.read_accepted(saved)
    earlier = check.read_earlier(accepted) catch Fault(fault) {
      fail FaultyHistory { message: "{saved.accepted_path().display()}: {fault.line()}" }
    }

    history.add(earlier, sha256.sha256(accepted), saved.sent_sequence)
  }

  history
}

// An accepted file is a copy if the same bytes have been counted under the number in its
// sent_sequence.txt. If it has none, any number will do, since the one inside it may be mine.
fn History.is_copy(self, digest: Digest, sent_sequence: Sequence?) -> Bool {
  numbers = @sent_sequences.get(digest) else return false
  if sent_sequence is some(number) { numbers.has(number) } else { true }
}

// Whether an accepted file counts, as the batch that the partner sent under this number.
pub spec fn History.counts(self, digest: Digest, sent_sequence: Sequence) -> Bool {
  @sent_sequences.get(digest) is some(numbers) and numbers.has(sent_sequence)
}

// Adds a batch that has no faults but duplicate calls, if it counts. With no sent_sequence.txt, it
// goes by its own number.
fn History.add(edit self, earlier: Batch, digest: Digest, sent_sequence: Sequence?) {
  spec was_counted = any number: Sequence {
    (old self).counts(digest, number) and (sent_sequence is none or number == sent_sequence)
  }

  claim every batch: Batch {
    if (old self).is_of(batch) {
      is_new = have_same_carriers(batch, earlier) and not was_counted
      @is_of(batch)
        and @counted == (if is_new { old @counted + [earlier] } else { old @counted })
        and every other: Digest, number: Sequence {
          @counts(other, number)
            == ((old self).counts(other, number)
              or (is_new
                and other == digest
                and number == (sent_sequence else sequence_of(earlier))))
        }
    }
  }

  claim if was_counted { identical(self, old self) }

  // This ties the claims' words for a copy to the code's.
  prove was_counted == @is_copy(digest, sent_sequence)
  if @carriers is none or carriers_of(earlier.header) != @carriers { return }
  if @is_copy(digest, sent_sequence) { return }
  own = sequencing.of(earlier) else panic("a batch with no faults has a sequence number")
  sequence = sent_sequence else own
  @sent_sequences.get_or_insert(digest, Set()).add(sequence)
  @counted = proof_only(@counted + [earlier])
  if sequence == @sequence { @has_sequence = true }

  tables = Tables(earlier.header)
  for index, call in earlier.calls {
    invariant every identity: Identity { @accounts.has(identity) == (old @accounts).has(identity) }
    invariant every identity, account in @accounts {
      before = (old @accounts)[identity]
      done = booking.all_in(earlier.calls[..index], earlier.header)
      account.bills.times == before.bills.times + booking.times_among(done, identity, :bill)
        and account.credits.times
          == before.credits.times + booking.times_among(done, identity, :credit)
    }

    booked = booking.of(call, tables) else panic("a call with no faults has all of its fields")
    edit account = @accounts.get(booked.identity) else continue
    edit tally = if booked.side == :bill { account.bills } else { account.credits }
    tally.times += 1
    tally.highest_batch = max(tally.highest_batch, sequence)
  }
}

// Accepted files that are byte for byte the same are one batch here, whatever they were sent as.
pub fn History.batch_count(self) -> Int { @sent_sequences.size }

// Whether two batches have the same sound sender, and the same sound recipient.
pub spec fn have_same_carriers(first: Batch, second: Batch) -> Bool {
  carriers_in(first.header) is not none and carriers_in(first.header) == carriers_in(second.header)
}

spec fn carriers_in(header: Record) -> Carriers? {
  Carriers {
    sender: try fields.text_in(header.children(), :sender),
    recipient: try fields.text_in(header.children(), :recipient),
  }
}

fn carriers_of(header: Record) -> Carriers? {
  claim result == carriers_in(header)

  Carriers {
    sender: try fields.sound_text(header, :sender),
    recipient: try fields.sound_text(header, :recipient),
  }
}

// ## What they say about a call

// How many calls in these batches make this booking.
pub spec fn times_in(batches: [Batch], booked: Booking) -> Int {
  claim result >= 0

  batches.sum(batch => booking.all_in(batch.calls, batch.header).count(other => other == booked))
}

// The side on which the counts say that a call was last accepted.
pub spec fn History.last_side(self, identity: Identity) -> Side? {
  if not @accounts.has(identity) { return none }
  bills = times_in(@counted, Booking { identity, side: :bill })
  credits = times_in(@counted, Booking { identity, side: :credit })
  if bills > credits { :bill } else if credits > 0 { :credit } else { none }
}

// If one of the new batch's calls was last accepted on this side, returns the highest sequence
// number that has it there.
pub fn History.batch_that_has(self, booked: Booking) -> Int? {
  claim (result is not none) == (@last_side(booked.identity) == booked.side)

  account = try @accounts.get(booked.identity)
  is_billed = account.bills.times > account.credits.times
  match booked.side {
    :bill if is_billed => account.bills.highest_batch
    :credit if not is_billed and account.credits.times > 0 => account.credits.highest_batch
    else => none
  }
}
