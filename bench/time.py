#!/usr/bin/env python3
"""Times a build on a folder of takes: `time.py PROGRAM TAKES SCRATCH [pack|play]`.

It packs them all in one run, and then plays each twice, once retuned by up to an octave. Two builds
give the same answers if they print the same digests.
"""
import glob, hashlib, os, random, shutil, sys, time

program, takes, scratch = map(os.path.abspath, sys.argv[1:4])
steps = sys.argv[4:] or ["pack", "play"]


def timed(title, folder, commands):
    shutil.rmtree(folder, ignore_errors=True)
    os.makedirs(folder)
    os.sync()
    cpu, start = 0, time.monotonic()
    with open(f"{folder}/printed", "wb") as printed:
        for arguments in commands:
            output = [(os.POSIX_SPAWN_DUP2, printed.fileno(), 1)]
            _, status, usage = os.wait4(os.posix_spawn(program, [program, *arguments], {}, file_actions=output), 0)
            assert status == 0, arguments
            cpu += usage.ru_utime + usage.ru_stime
    seconds, digest = time.monotonic() - start, hashlib.sha256()
    for name in sorted(os.listdir(folder)):
        with open(f"{folder}/{name}", "rb") as file:
            digest.update(name.encode() + file.read())
    print(f"{title:8}{seconds:7.2f} s{cpu:7.2f} s of CPU  {digest.hexdigest()[:16]}")


os.chdir(takes)
if "pack" in steps:
    timed("pack", f"{scratch}/bank", [["pack", *sorted(glob.glob("*.wav")), "--out", f"{scratch}/bank"]])
if "play" in steps:
    random.seed(1)
    plays = [["play", sound, "--out", f"{scratch}/played/{i}.wav"] for i, sound in enumerate(sorted(glob.glob(f"{scratch}/bank/*.clink")))]
    timed("play", f"{scratch}/played", plays)
    timed("retune", f"{scratch}/played", [[*play, "--semitones", f"{random.uniform(-12, 12):.2f}"] for play in plays])
