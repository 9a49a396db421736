#!/usr/bin/env python3
# Runs the built program, $PROGRAM, on recordings of real size. What it saves is checked with
# Python's own WAV reader and a plain decoder that's written from the format's description.
import array, cmath, math, os, random, struct, wave, zlib
from helpers.files import RATE, read, save_wav, write
from helpers.program import clink

random.seed(1)


def hit(rings, seconds, noise_seconds=0.002):
    """Returns 20 ms of hiss, and then a burst of noise and (Hz, level, seconds) rings."""
    levels = [random.gauss(0, 1e-4) for _ in range(int(seconds * RATE))]
    for n in range(len(levels) - 960):
        levels[960 + n] += random.gauss(0, 0.1) * math.exp(-n / RATE / noise_seconds)
    for hertz, level, life in rings:
        value, turn = -1j * level, cmath.exp(complex(-1 / life, math.tau * hertz) / RATE)
        for n in range(960, len(levels)):
            levels[n] += value.real
            value *= turn
    return [round(32767 * level) for level in levels]


def save(name, samples):
    save_wav(name, array.array("h", samples).tobytes())


def load(name):
    with wave.open(name) as file:
        assert file.getparams()[:3] == (1, 3, RATE)
        frames = file.readframes(file.getnframes())
    return [int.from_bytes(frames[at:at + 3], "little", signed=True) for at in range(0, len(frames), 3)]


def plain_decoder(name):
    """Returns a function from a position to the sound's sample there."""
    stored = read(name)
    signature, _, _, silence, attack_size, step = struct.unpack_from("<4s4IH", stored)
    assert signature == b"CLK1" and stored[-4:] == struct.pack("<I", zlib.crc32(stored[:-4]))
    tones = [bits for (bits,) in struct.iter_unpack("<Q", stored[22 + attack_size:-4])]

    def tone_sample(bits, n):
        pitch, phase, level, decay = bits % 2**24, (bits >> 24) % 2**12, (bits >> 36) % 2**14, bits >> 50
        fall = (768 + decay % 768) * 2.0 ** (decay // 768 - 23)
        angle = math.pi * pitch * n / 2**24 + math.tau * phase / 2**12
        return round(2 ** ((level - fall * n) / 640 - 1) * math.cos(angle))

    def sample(n):
        if n < silence:
            return 0
        if n < silence + attack_size:
            byte = stored[22 + n - silence]
            size = (((16 + byte % 16) << (byte % 128 // 16)) - 16) * step
            return -size if byte >= 128 else size
        return sum(tone_sample(bits, n - silence - attack_size) for bits in tones)

    return sample


def verdicts(report):
    """Returns each recording's (match in dB, verdict)."""
    rows = [line.split() for line in report.decode().splitlines()[1:-1]]
    return {row[-1]: (float(row[2]), " ".join(row[3:-1])) for row in rows}


def test_a_few_props():
    pairs = [(830, 0.2, 0.9), (831.2, 0.1, 0.8), (2210, 0.1, 0.4), (2213, 0.07, 0.3), (6450, 0.1, 0.1)]
    crowd = [(random.uniform(200, 9000), 0.02, random.uniform(0.03, 0.3)) for _ in range(60)]
    props = {"glass": hit(pairs, 2), "pan": hit(crowd, 1), "scrape": hit([], 1, noise_seconds=0.2)}
    for name, samples in props.items():
        save(f"{name}.wav", samples)
    report = verdicts(clink("pack", "glass.wav", "pan.wav", "scrape.wav", "--out", "bank").stdout)
    assert [verdict for _, verdict in report.values()] == ["ok", "ok", "TOO NOISY"], report
    assert report["glass.wav"][0] > 45 and report["pan.wav"][0] > 30, report

    for name, samples in props.items():
        assert 1024 - 8 < os.path.getsize(f"bank/{name}.clink") <= 1024
        clink("play", f"bank/{name}.clink", "--out", "played.wav", "--replace")
        played = load("played.wav")
        assert len(played) == len(samples)

        # The report's figure is true of what's played.
        error = sum((256 * a - b) ** 2 for a, b in zip(samples, played))
        match = 10 * math.log10(sum((256 * a) ** 2 for a in samples) / error)
        assert abs(match - report[f"{name}.wav"][0]) <= 0.05, (name, match)

        # The oscillators are in 32-bit floats, so a few tones may round the other way.
        plain = plain_decoder(f"bank/{name}.clink")
        for n in [*range(1400), *range(1400, len(played), 101)]:
            assert abs(played[n] - plain(n)) <= 8, (name, n)

    listed = clink("show", "bank/glass.clink", text=True).stdout.splitlines()[2:7]
    pitches = sorted(float(line.split()[0]) for line in listed)
    assert all(abs(pitch - ring[0]) < 0.02 for pitch, ring in zip(pitches, pairs)), pitches

    write("piped.wav", clink("play", "bank/glass.clink", "--semitones", "12").stdout)
    assert len(load("piped.wav")) == RATE


def test_a_recording_is_not_saved_over():
    os.mkdir("linked")
    save("linked/tap.clink", hit([], 0.1))
    os.symlink("linked/tap.clink", "tap.wav")
    clink("pack", "tap.wav", "--out", "linked", code=1)
    assert os.path.getsize("tap.wav") == 44 + 2 * 4800


def test_a_stray_file_that_is_larger_than_memory():
    save("knock.wav", hit([], 0.1))
    with open("film.mov", "wb") as file:
        file.truncate(1 << 40)  # It's all one hole, so it takes no room on the disk.
    try:
        report = clink("pack", "film.mov", "knock.wav", "--out", "stray", code=1).stdout
        assert report.endswith(b" 1 failed\n") and os.listdir("stray") == ["knock.clink"]
        clink("show", "film.mov", code=1)
    finally:
        os.remove("film.mov")


def test_thousands_of_taps():
    for kind in range(4):
        save(f"kind{kind}.wav", hit([(500 * k + 90 * kind, 0.1, 0.2 / k) for k in range(1, 7)], 0.5))
    os.mkdir("takes")
    names = [f"takes/{take}.wav" for take in range(2000)]
    for take, name in enumerate(names):
        os.link(f"kind{take % 4}.wav", name)
    assert clink("pack", *names, "--out", "many").stdout.endswith(b"2000 ok, 0 too noisy, 0 short of bytes, 0 failed\n")

    # The result doesn't depend on which core did the work, or on what it did before.
    for take in range(2000):
        assert read(f"many/{take}.clink") == read(f"many/{take % 4}.clink")


def test_a_bowl_that_rings_for_half_a_minute():
    save("bowl.wav", hit([(382, 0.3, 12), (1003, 0.2, 7)], 30))
    assert verdicts(clink("pack", "bowl.wav", "--out", "bank").stdout)["bowl.wav"][0] > 45
    assert len(clink("play", "bank/bowl.clink").stdout) == 44 + 3 * 30 * RATE


test_a_few_props()
test_a_recording_is_not_saved_over()
test_a_stray_file_that_is_larger_than_memory()
test_thousands_of_taps()
test_a_bowl_that_rings_for_half_a_minute()
