#!/usr/bin/env python3
# Runs the built program, $PROGRAM, on ten minutes with 400 taps, and compares each sound with what
# it makes of that tap's samples alone.
import array, math, os, random
from helpers.files import RATE, read, save_wav
from helpers.program import clink

TAPS = 400
LEAD = RATE // 1000


def rows_of_pack(*arguments):
    return clink("pack", *arguments, text=True).stdout.splitlines()[1:]


def tap():
    """Two seconds, of which the first millisecond comes before the hit."""
    level, fade = random.uniform(2000, 10_000), random.uniform(4, 40) / RATE
    pitches = [random.uniform(0.1, 1.5) for _ in range(3)]
    ring = (level * math.exp(-fade * n) * sum(math.cos(pitch * n) for pitch in pitches) for n in range(2 * RATE - LEAD))
    return array.array("h", (round(sample + random.gauss(0, 2)) for sample in [0] * LEAD + list(ring))).tobytes()


random.seed(1)
taps = [tap() for _ in range(8)]
pieces = [random.choice(taps)[: 2 * random.randrange(RATE, 2 * RATE)] for _ in range(TAPS)]
pause = bytes(2 * 12_345)
save_wav("take.wav", pause + b"".join(pieces))
names = [f"take-{number:03}" for number in range(1, TAPS + 1)]
for name, piece in zip(names, pieces):
    save_wav(f"{name}.wav", piece)

split = rows_of_pack("take.wav", "--out", "split", "--split")
alone = rows_of_pack(*(f"{name}.wav" for name in names), "--out", "alone")
assert split[TAPS:] == alone[TAPS:] == [f"{TAPS} ok, 0 too noisy, 0 short of bytes, 0 failed"], split[-1]
assert sorted(os.listdir("split")) == [f"{name}.clink" for name in names]
cut = len(pause) // 2
for i, name in enumerate(names):
    label = f"take.wav hit {i + 1} at {cut // RATE}.{cut % RATE // LEAD:03}s"
    assert split[i] == alone[i].replace(f"{name}.wav", label), split[i]
    assert read(f"split/{name}.clink") == read(f"alone/{name}.clink"), name
    cut += len(pieces[i]) // 2

# With a gap as long as the take, it's all one rattle, and so the longest piece there can be.
rattle = rows_of_pack("take.wav", "--out", "rattle", "--split", "--gap", "11m", "--budget", "26")
assert len(rattle) == 2 and rattle[0].endswith("take.wav hit 1 at 0.257s"), rattle
