#!/usr/bin/env python3
# Runs the built program, $PROGRAM, with --prune on 200 takes in a bank of 20,000 sounds.
import os, signal
from helpers.files import save_wav
from helpers.program import clink

stems = [f"take-{number:03}" for number in range(200, 0, -1)]
numbers = [*range(2, 50), *range(975, 1025), 10**30]
leftovers = [f"{stem}-{number:03}.clink" for stem in stems for number in numbers]
kept = [f"{stem}-001.clink" for stem in stems]
command = ["pack", *(f"{stem}.wav" for stem in stems), "--out", "bank", "--split"]

for stem in stems:
    save_wav(f"{stem}.wav", bytes(198) + b"\0\x40")

report = clink(*command, text=True).stdout
for name in leftovers:
    os.link(f"bank/{kept[0]}", f"bank/{name}")

# Nothing is removed without --prune, or if nobody is there to read the list.
assert clink(*command, text=True).stdout == report
reader, writer = os.pipe()
os.close(reader)
clink(*command, "--prune", stdout=writer, code=-signal.SIGPIPE)
assert set(os.listdir("bank")) == {*kept, *leftovers}

listing = "".join(f"removed {name}\n" for name in leftovers)
assert clink(*command, "--prune", text=True).stdout == report + listing
assert set(os.listdir("bank")) == set(kept)
