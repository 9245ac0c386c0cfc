# The file layout

A file is four bytes, `RBAT` for a batch or `RRET` for a return file, and then records. A record is a
2-byte tag, a 4-byte length, and that many bytes. Tags and lengths are unsigned, and other numbers
are two's complement. All are big-endian. A group's bytes are more records.

## A batch
A batch is one `header`, any number of `call`s, and one `trailer`, in that order and with nothing
else between them. Inside a group, records may come in any order. Each comes once, unless it's
marked `*` (any number) or `+` (one or more).

    tag   name                form    value
    0001  header              group
    0010    sender            text    5 capitals or digits
    0011    recipient         text    5 capitals or digits
    0012    sequence          int32   1 or more
    0013    currency          text    3 capitals: the currency that the batch is billed in
    0014    cutoff            int64   seconds since 1970 in UTC, before the year 10000
    0020    exchange_rate *   group
    0021      rate_code       int32
    0013      currency        text    3 capitals: the local currency
    0022      rate            int64   billed minor units for 10^9 local ones, from 1 to 10^15
    0030    tax_rate *        group
    0031      tax_code        int32
    0032      millionths      int32   0 to 1,000,000, so 20% is 200,000
    0040    time_offset *     group
    0041      offset_code     int32
    0042      minutes         int32   how far local time is ahead of UTC, from -720 to 840
    0002  call *              group
    0050    subscriber        text    6 to 15 digits
    0051    start             int64   seconds since 1970 on the local clock, before the year 10000
    0041    offset_code       int32   the start, less this offset, can't be after the cutoff
    0052    duration          int32   seconds, 0 or more
    0060    charge +          group
    0061      local_amount    int32   minor units of the local currency
    0021      rate_code       int32
    0062      amount          int32   billed minor units: local_amount at that rate
    0070      tax *           group
    0031        tax_code      int32
    0071        tax_amount    int32   billed minor units: amount at that tax rate
    0003  trailer             group
    0080    call_count        int64
    0081    charge_count      int64
    0082    total_amount      int64   the sum of every amount
    0083    total_tax         int64   the sum of every tax_amount

An amount is rounded to the nearest minor unit, with halves going away from zero. A negative one is
a credit. Each of the three tables has its own codes, and any int32 can be one.

A tag that isn't on this page is an unknown field. It may be inside any group, and is never looked
into. Tags from 0100 up will never be given a meaning.

## A return file
A return file is a `header`, the `fault`s, the returned `call`s and a `trailer`. Apart from the
faults it's laid out as a batch is, and it's rebuilt as the accepted batch is:

- The header keeps its own fields, and just the table entries that this file's calls use, good or bad.
- Each table's codes are numbered from 1, in the table's order. Codes that had no entry come after
  those, and so still have none.
- The calls are the original bytes, in the original order, with only their codes changed.
- The trailer is worked out afresh.

But it isn't renumbered if any of the batch's faults, in any scope, is a `misplaced`, or a `wrong_size`
on a `rate_code`, a `tax_code` or an `offset_code`. That holds even if no call is returned. Then:

- The header is the original, byte for byte, with every entry, used or not.
- Each returned call is the original, byte for byte.
- The trailer's four counts and totals are worked out afresh. After them come any misplaced records
  that the original trailer held, byte for byte and in their order. Its unknown fields are left out.

The accepted batch is renumbered either way. `split --sequence N` also sets its `sequence` to N, where
that field stands. The return file always keeps the `sequence` that was sent.

A return file has two more kinds of record.

    0004  fault *             group
    0090    scope             text    batch, entry or call
    0091    reason            text    one of the reasons below
    0092    path              text    such as /call[3]/charge[1]/amount, counting from 1
    0093    offset            int64   where the faulty record's tag is, counting bytes from 0
    0094    detail            text    a sentence for people
    0095    returned_call     int64   for a call's fault only: which of this file's calls, from 1
    0005  original *          bytes   up to 1 MiB of a file that couldn't be read

A path, an offset and any code in a detail are those of the original batch. For a missing record,
the offset is that of the group that lacks it, or the end of the file for a header or a trailer.

If a file can't be read as a header, calls and a trailer, its return file has just the first fault,
and then the whole file, untouched, in `original` records. The first is the one with the lowest
offset. A trailer that's followed by a call is misplaced. If any other record follows it, that one
is. Bytes that aren't a whole record are a `bad_length`, even after the trailer.

## Faults
Where a fault is decides what it spoils.

| Scope | The fault is in | It spoils |
|-|-|-|
| batch | the file's outline, any length that isn't inside an entry, the header's own fields or the trailer | every call |
| entry | an `exchange_rate`, a `tax_rate` or a `time_offset` | only the calls that use its code, each of which gets a `bad_entry`, or an `undefined_code` if the code can't be read |
| call | a call | that call |

| Reason | Meaning |
|-|-|
| not_a_batch | The file doesn't begin with `RBAT` |
| bad_length | A record runs past the end of its group or of the file. An entry that holds one isn't looked into |
| missing | A record that's needed isn't there |
| misplaced | A record is out of order at the top level, or a known one is in the wrong group. It isn't looked into, and counts in no total |
| repeated | A record that should come once comes again |
| wrong_size | A number has the wrong length |
| bad_value | A number is out of range, or a text has the wrong form |
| duplicate_code | Several entries of a table have one code. All of them are bad, even if they agree |
| undefined_code | No entry has this code. An entry without exactly one readable code defines none |
| bad_entry | This code's entry is faulty |
| wrong_amount | An amount isn't its local amount at its rate |
| wrong_tax | A tax isn't its charge's amount at its tax rate |
| after_cutoff | A call starts after the batch's cutoff |
| wrong_total | One of the trailer's counts or totals doesn't match the calls |
| duplicate_batch | An earlier batch has this one's sequence number. It's at `/header/sequence`, so it spoils the batch |
| duplicate_call | The same call was last accepted as the same kind. It's at the call's own path and offset |

## Duplicates
The earlier batches are those in the history that have this batch's sender and recipient. There are
none without `--history`, or if either of those fields is faulty. Sequence numbers may have gaps, and
come in any order.

An earlier batch's sequence number is the one that it was sent with. If its folder has a
sent_sequence.txt, the number is there, in decimal digits and then a newline. Otherwise it's the
accepted file's own. But an accepted file with no sent_sequence.txt is a copy if it's byte for byte the
same as one that has one, and then neither its number nor its calls count. Other accepted files that are
byte for byte the same are one earlier batch if they were sent with the same number. The count in
`earlier batches: N` goes by the bytes alone.

Two calls are the same call if they have the same subscriber, duration and start in UTC, which is the
start less its offset. A call is a *credit* if its amounts, without taxes, add up to less than zero, and
otherwise a *bill*. Those are the two kinds. The calls are taken in order:

- If this batch has already accepted the same call, the latest such one decides. The detail is
  `already billed in /call[6]`.
- Otherwise the earlier batches decide. The call was last a bill if they have more bills than credits of
  it, and otherwise a credit if they have any. The detail is `already billed in batch 7`, with the highest
  sequence number that holds it as that kind.
- For a credit, the detail has `credited` for `billed`.

A call with any other fault is never a duplicate, and never makes another one a duplicate. A spoiled
batch has no `duplicate_call`.
