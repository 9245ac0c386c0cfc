// What can be wrong with a batch, and where.

pub type Reason = not_a_batch | bad_length | missing | misplaced

// `path` and `offset` are those of the faulty record in the batch as it arrived.
pub data Fault { reason: Reason, path: Text, offset: Int, detail: Text }
