#!/usr/bin/env python3
# Runs the built program, $PROGRAM, on unusual recordings and options, and checks that all that it
# writes stays byte for byte the same. The sounds are those from before it was sped up. Retuned
# samples have the second digest of each pair, and all else the first. After a change that's meant to
# alter the answers, run this with --print for the new digests.
import glob, hashlib, os, random, shutil, struct, sys
from helpers.files import read, save_wav, write
from helpers.program import clink

EXPECTED = {
    "encodings": ("a400863e13bd1bd4", "f8862b14a797c279"),
    "lengths": ("d90d6a56808e5415", "94c21bafdc48f5a4"),
    "clipped": ("95a4df6364328cff", "485bbf85a71f9d87"),
    "large_budget": ("97d22675dff357eb", "5d2ea09ebc265532"),
    "small_budget": ("ecc330228ad18767", "7d1cbe6663f7b410"),
}

ENCODINGS = {"u8": (1, 8), "i16": (1, 16), "i24": (1, 24), "i32": (1, 32), "f32": (3, 32), "f64": (3, 64)}


def answer(*arguments):
    done = clink(*arguments, code=None)
    return bytes([done.returncode]) + done.stdout + done.stderr


def hit(length, rings, hiss, gain=1.0):
    """Only adds and multiplies, so that it's the same on every machine."""
    levels = [hiss * (random.random() - 0.5) for _ in range(length)]
    for _ in range(rings):
        twice_cosine, shrink = 4 * random.random() - 2, 1 - 0.01 * random.random() * random.random() * random.random()
        before, level = 0.0, random.random() / rings / 4
        for n in range(length // 50, length):
            levels[n] += level
            before, level = level, shrink * (twice_cosine * level - shrink * before)
    return [gain * level for level in levels]


def save(name, levels, encoding="i24", channels=1, rate=48000):
    tag, bits = ENCODINGS[encoding]

    def stored(level):
        if tag == 3:
            return struct.pack("<f" if bits == 32 else "<d", level)
        whole = max(min(int(level * 2 ** (bits - 1)), 2 ** (bits - 1) - 1), -(2 ** (bits - 1)))
        return bytes([whole + 128]) if bits == 8 else whole.to_bytes(bits // 8, "little", signed=True)

    frames = b"".join(stored(level / (1 + channel)) for level in levels for channel in range(channels))
    save_wav(f"takes/{name}.wav", frames, rate=rate, bits=bits, channels=channels, tag=tag)


def encodings():
    for encoding in ENCODINGS:
        for channels in (1, 2, 5):
            save(f"{encoding}-{channels}", hit(6000, 4, 1e-3, gain=3), encoding, channels)
    write("takes/cut.wav", read("takes/i24-1.wav")[:-4])
    return []


def lengths():
    for length in (0, 1, 2, 17, 255, 256, 257, 513, 1023, 1025, 4096, 8193, 40_000, 70_000):
        save(length, hit(length, 3, 1e-4), rate=8000)
    return ["--attack", "0s"]


def clipped():
    for gain in (10, 100, 1e4):
        save(gain, hit(20_000, 5, 1e-4, gain))
    save("steady", [-1.0] * 20_000)
    save("silent", [0.0] * 20_000)
    save("click", [0.0] * 99 + [0.9] + [0.0] * 900 + [0.05] + [0.0] * 9000)
    return []


def large_budget():
    save("pan", hit(30_000, 40, 1e-4))
    save("scrape", hit(9000, 0, 1.0))
    return ["--budget", "9000", "--attack", "50ms"]


def small_budget():
    save("glass", hit(9000, 3, 1e-4))
    return ["--budget", "33"]


def digest_of(case):
    for folder in ("takes", "bank"):
        shutil.rmtree(folder, ignore_errors=True)
    os.mkdir("takes")
    options = case()
    digest = hashlib.sha256(answer("pack", *sorted(glob.glob("takes/*")), "--out", "bank", *options))
    retuned = hashlib.sha256()
    for name in sorted(glob.glob("bank/*")):
        digest.update(read(name) + answer("show", name) + answer("play", name))
        for semitones in ("-0.01", "7.02", "-30", "120"):
            played = answer("play", name, "--semitones", semitones)
            digest.update(played[:45] + str(len(played)).encode())
            retuned.update(played)
        digest.update(answer("play", name, "--semitones", "-1", "--out", "played.wav", "--replace"))
        retuned.update(read("played.wav"))
    return digest.hexdigest()[:16], retuned.hexdigest()[:16]


random.seed(int(os.environ.get("ANSWERS_SEED", 1)))
found = {case.__name__: digest_of(case) for case in (encodings, lengths, clipped, large_budget, small_budget)}
if "--print" in sys.argv:
    print("".join(f'    "{name}": ("{first}", "{second}"),\n' for name, (first, second) in found.items()), end="")
else:
    assert found == EXPECTED, found
