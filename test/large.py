#!/usr/bin/env python3
# Runs the built program, $PROGRAM, on large batches, and on shapes that would show quadratic work.
import os
import struct
import subprocess


def run(exit_code, *arguments):
    done = subprocess.run([os.environ["PROGRAM"], *arguments], capture_output=True, timeout=120)
    assert done.returncode == exit_code, (arguments, done.returncode, done.stderr)
    return done.stdout.decode()


def stated_totals(path):
    with open(path, "rb") as file:
        file.seek(-56, os.SEEK_END)
        return struct.unpack(">" + "6xq" * 4, file.read())


def record(tag, content):
    return struct.pack(">HI", tag, len(content)) + content


def int32(tag, value):
    return record(tag, struct.pack(">i", value))


def int64(tag, value):
    return record(tag, struct.pack(">q", value))


def call(more):
    charge = record(0x60, int32(0x61, 0) + int32(0x21, 1) + int32(0x62, 0) + more)
    return record(0x02, record(0x50, b"123456") + int64(0x51, 0) + int32(0x41, 1) + int32(0x52, 0) + charge)


def tax(code):
    return record(0x70, int32(0x31, code) + int32(0x71, 0))


def split(name, exit_code, entries, calls, in_trailer=b""):
    own = record(0x10, b"AAAAA") + record(0x11, b"BBBBB") + int32(0x12, 1) + record(0x13, b"EUR") + int64(0x14, 0)
    rate = record(0x20, int32(0x21, 1) + record(0x13, b"USD") + int64(0x22, 1))
    offset = record(0x40, int32(0x41, 1) + int32(0x42, 0))
    trailer = int64(0x80, len(calls)) + int64(0x81, len(calls)) + int64(0x82, 0) + int64(0x83, 0)
    with open(name + ".rbat", "wb") as file:
        file.write(b"RBAT" + record(0x01, own + rate + offset + entries) + b"".join(calls) + record(0x03, trailer + in_trailer))
    return run(exit_code, "split", name + ".rbat", name)


run(0, "sample", "big.rbat", "--calls", "1000000", "--fault", "bad-entry", "--fault", "wrong-amount")
assert "spoiling 2 of 1,000,000 calls" in run(1, "split", "big.rbat", "big", "--sequence", "2")
accepted, returned = stated_totals("big/accepted.rbat"), stated_totals("big/returned.rret")
assert tuple(map(sum, zip(accepted, returned))) == stated_totals("big.rbat")
assert run(0, "check", "big/accepted.rbat") == "0 faults, spoiling 0 of 999,998 calls\n"

# The same calls come again under a new number, and the two that were faulty are now right. The
# history has to know the first split as batch 1, though it was numbered 2.
os.mkdir("splits")
os.rename("big", "splits/big")
run(0, "sample", "resent.rbat", "--calls", "1000000", "--sequence", "2")
resent = run(1, "split", "resent.rbat", "splits/resent", "--history", "splits")
assert resent.startswith("earlier batches: 1\n") and resent.count("already billed in batch 1\n") == 999_998
assert stated_totals("splits/resent/accepted.rbat")[0] == 2

many = range(200_000)
tax_rates = b"".join(record(0x30, int32(0x31, -code) + int32(0x32, 0)) for code in many)
one_code = record(0x30, int32(0x31, 1) + int32(0x32, 0)) * len(many)
assert "0 faults" in split("wide_call", 0, tax_rates, [call(b"".join(tax(-code) for code in many))])
assert "200,000 faults" in split("faulty_call", 1, b"", [call(b"".join(map(tax, many)))])
assert "200,000 of 200,000 calls" in split("one_code", 1, one_code, [call(tax(1))] * len(many))
assert "199,999 of 200,000 calls" in split("one_call", 1, b"", [call(b"")] * len(many))

strays = b"".join(call(tax(code)) for code in many)
assert "200,000 faults" in split("strays", 3, tax_rates, [call(tax(-9))] * len(many), strays)
with open("strays/returned.rret", "rb") as file:
    returned = file.read()
assert tax_rates in returned and call(tax(-9)) * len(many) in returned and returned.endswith(strays)
