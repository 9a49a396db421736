#!/usr/bin/env python3
# Runs the built program, $PROGRAM, with --prune on 200 takes in a bank of 20,000 sounds.
import os, signal, subprocess, wave

stems = [f"take-{number:03}" for number in range(200, 0, -1)]
numbers = [*range(2, 50), *range(975, 1025), 10**30]
leftovers = [f"{stem}-{number:03}.clink" for stem in stems for number in numbers]
kept = [f"{stem}-001.clink" for stem in stems]
command = [os.environ["PROGRAM"], "pack", *(f"{stem}.wav" for stem in stems), "--out", "bank", "--split"]

for stem in stems:
    with wave.open(f"{stem}.wav", "wb") as file:
        file.setparams((1, 2, 48000, 0, "NONE", ""))
        file.writeframes(bytes(198) + b"\0\x40")

report = subprocess.check_output(command, text=True)
for name in leftovers:
    os.link(f"bank/{kept[0]}", f"bank/{name}")

# Nothing is removed without --prune, or if nobody is there to read the list.
assert subprocess.check_output(command, text=True) == report
reader, writer = os.pipe()
os.close(reader)
assert subprocess.run([*command, "--prune"], stdout=writer).returncode == -signal.SIGPIPE
assert set(os.listdir("bank")) == {*kept, *leftovers}

listing = "".join(f"removed {name}\n" for name in leftovers)
assert subprocess.check_output([*command, "--prune"], text=True) == report + listing
assert set(os.listdir("bank")) == set(kept)
