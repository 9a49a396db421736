#!/usr/bin/env python3
# Runs the built program, $PROGRAM, on recordings at the limit of length and past it. They're mostly
# holes, so they take no room on the disk.
import math, os, struct
from helpers.files import RATE, read, save_silent_clink, save_sparse_wav
from helpers.program import clink

LIMIT = 30_000_000
TAP = b"".join(struct.pack("<h", round(20000 * 0.995**n * math.cos(n / 3))) for n in range(2000))


def test_a_long_session_costs_no_other_sound():
    save_sparse_wav("glass.wav", RATE, start=TAP)
    save_sparse_wav("session.wav", RATE, start=TAP)
    clink("pack", "session.wav", "--out", "bank")
    earlier = read("bank/session.clink")
    for length in (LIMIT + 1, 3 * 3600 * RATE):
        for layout in ({}, {"tag": 3, "bits": 32}, {"channels": 2}, {"junk": 1 << 30}, {"is_format_last": True}):
            save_sparse_wav("session.wav", length, **{"bits": 24, **layout})
            done = clink("pack", "glass.wav", "session.wav", "--out", "bank", code=1, text=True)
            report, errors = done.stdout, done.stderr
            assert report.endswith("FAILED   session.wav\n1 ok, 0 too noisy, 0 short of bytes, 1 failed\n"), report
            assert "too long" in errors and "30,000,000" in errors, errors
            assert read("bank/session.clink") == earlier == read("bank/glass.clink")
            os.remove("bank/glass.clink")
    os.remove("session.wav")


def test_the_longest_take_is_packed():
    save_sparse_wav("longest.wav", LIMIT, channels=2, junk=5001, start=TAP)
    report = clink("pack", "longest.wav", "--out", "bank", "--budget", "400", text=True).stdout
    assert report.endswith("1 ok, 0 too noisy, 0 short of bytes, 0 failed\n"), report
    assert clink("show", "bank/longest.clink", text=True).stdout.startswith(f"{LIMIT} samples")
    os.remove("longest.wav")


def test_a_longer_sound_still_plays():
    save_silent_clink("older.clink", LIMIT + 2)
    clink("play", "older.clink", "--out", "older.wav")
    assert os.path.getsize("older.wav") == 44 + 3 * (LIMIT + 2)
    os.remove("older.wav")


test_a_long_session_costs_no_other_sound()
test_the_longest_take_is_packed()
test_a_longer_sound_still_plays()
