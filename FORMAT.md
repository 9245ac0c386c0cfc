# The file layout

A file is four bytes, `RBAT` for a batch or `RRET` for a return file, and then records. A record is a
2-byte tag, a 4-byte length, and that many bytes. Tags and lengths are unsigned, and other numbers
are two's complement. All are big-endian. A group's bytes are more records.

## A batch
A batch is one `header`, any number of `call`s, and one `trailer`, in that order and with nothing
else between them. Inside a group, records may come in any order. Each comes once, unless it's
marked `*` (any number) or `+` (one or more).

    tag   name                form    value
    0001  header              group
    0010    sender            text    5 capitals or digits
    0011    recipient         text    5 capitals or digits
    0012    sequence          int32   1 or more
    0013    currency          text    3 capitals: the currency that the batch is billed in
    0014    cutoff            int64   seconds since 1970 in UTC, before the year 10000
    0020    exchange_rate *   group
    0021      rate_code       int32
    0013      currency        text    3 capitals: the local currency
    0022      rate            int64   billed minor units for 10^9 local ones, from 1 to 10^15
    0030    tax_rate *        group
    0031      tax_code        int32
    0032      millionths      int32   0 to 1,000,000, so 20% is 200,000
    0040    time_offset *     group
    0041      offset_code     int32
    0042      minutes         int32   how far local time is ahead of UTC, from -720 to 840
    0002  call *              group
    0050    subscriber        text    6 to 15 digits
    0051    start             int64   seconds since 1970 on the local clock, before the year 10000
    0041    offset_code       int32   the start, less this offset, can't be after the cutoff
    0052    duration          int32   seconds, 0 or more
    0060    charge +          group
    0061      local_amount    int32   minor units of the local currency
    0021      rate_code       int32
    0062      amount          int32   billed minor units: local_amount at that rate
    0070      tax *           group
    0031        tax_code      int32
    0071        tax_amount    int32   billed minor units: amount at that tax rate
    0003  trailer             group
    0080    call_count        int64
    0081    charge_count      int64
    0082    total_amount      int64   the sum of every amount
    0083    total_tax         int64   the sum of every tax_amount

An amount is rounded to the nearest minor unit, with halves going away from zero. A negative one is
a credit. Each of the three tables has its own codes, and any int32 can be one.

A tag that isn't on this page is an unknown field. It may be inside any group, and is never looked
into. Tags from 0100 up will never be given a meaning.
