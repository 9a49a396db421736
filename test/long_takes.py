#!/usr/bin/env python3
# Runs the built program, $PROGRAM, on recordings at the limit of length and past it. They're mostly
# holes, so they take no room on the disk.
import math, os, struct, subprocess, zlib

LIMIT = 30_000_000
RATE = 48000
TAP = b"".join(struct.pack("<h", round(20000 * 0.995**n * math.cos(n / 3))) for n in range(2000))


def clink(*arguments, code=0):
    done = subprocess.run([os.environ["PROGRAM"], *arguments], capture_output=True)
    assert done.returncode == code, (arguments, done.returncode, done.stderr)
    return done.stdout.decode(), done.stderr.decode()


def save(name, length, tag=1, bits=16, channels=1, junk=0, is_format_last=False, start=b""):
    width = channels * bits // 8
    form = (b"fmt ", 16, struct.pack("<HHIIHH", tag, channels, RATE, RATE * width, width, bits))
    data = (b"data", length * width, start)
    with open(name, "wb") as file:
        file.seek(12)
        for chunk, size, body in [(b"JUNK", junk, b""), *([data, form] if is_format_last else [form, data])]:
            file.write(chunk + struct.pack("<I", size) + body)
            file.seek(size + size % 2 - len(body), os.SEEK_CUR)
        end = file.truncate()
        file.seek(0)
        file.write(b"RIFF" + struct.pack("<I", end - 8) + b"WAVE")


def read(name):
    with open(name, "rb") as file:
        return file.read()


def test_a_long_session_costs_no_other_sound():
    save("glass.wav", RATE, start=TAP)
    save("session.wav", RATE, start=TAP)
    clink("pack", "session.wav", "--out", "bank")
    earlier = read("bank/session.clink")
    for length in (LIMIT + 1, 3 * 3600 * RATE):
        for layout in ({}, {"tag": 3, "bits": 32}, {"channels": 2}, {"junk": 1 << 30}, {"is_format_last": True}):
            save("session.wav", length, **{"bits": 24, **layout})
            report, errors = clink("pack", "glass.wav", "session.wav", "--out", "bank", code=1)
            assert report.endswith("FAILED   session.wav\n1 ok, 0 too noisy, 0 short of bytes, 1 failed\n"), report
            assert "too long" in errors and "30,000,000" in errors, errors
            assert read("bank/session.clink") == earlier == read("bank/glass.clink")
            os.remove("bank/glass.clink")
    os.remove("session.wav")


def test_the_longest_take_is_packed():
    save("longest.wav", LIMIT, channels=2, junk=5001, start=TAP)
    report, _ = clink("pack", "longest.wav", "--out", "bank", "--budget", "400")
    assert report.endswith("1 ok, 0 too noisy, 0 short of bytes, 0 failed\n"), report
    assert clink("show", "bank/longest.clink")[0].startswith(f"{LIMIT} samples")
    os.remove("longest.wav")


def test_a_longer_sound_still_plays():
    body = b"CLK1" + struct.pack("<4IH", RATE, LIMIT + 2, 0, 0, 1)
    with open("older.clink", "wb") as file:
        file.write(body + struct.pack("<I", zlib.crc32(body)))
    clink("play", "older.clink", "--out", "older.wav")
    assert os.path.getsize("older.wav") == 44 + 3 * (LIMIT + 2)
    os.remove("older.wav")


test_a_long_session_costs_no_other_sound()
test_the_longest_take_is_packed()
test_a_longer_sound_still_plays()
