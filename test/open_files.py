#!/usr/bin/env python3
# Runs the built program, $PROGRAM, on a batch that would hold more files open than it's allowed.
import os, random, resource
from helpers.files import read, save_wav, write
from helpers.program import clink

COUNT = 200


def pack(names, folder, limit=None):
    def restrict():
        # The runtime keeps a few files open for each core, so the limits suit at most four.
        os.sched_setaffinity(0, sorted(os.sched_getaffinity(0))[:4])
        if limit:
            resource.setrlimit(resource.RLIMIT_NOFILE, (limit, limit))

    done = clink("pack", *names, "--out", folder, "--budget", "100", preexec_fn=restrict, timeout=120)
    return done.stdout, {name: read(f"{folder}/{name}") for name in os.listdir(folder)}


if not hasattr(os, "sched_setaffinity"):
    write(os.environ["SKIP_FILE"], b"the number of cores can't be limited here")
    raise SystemExit

random.seed(1)
names = [f"{take}.wav" for take in range(COUNT)]
for name in names:
    save_wav(name, random.randbytes(2 * random.randrange(100, 2000)), rate=8000)

usual = pack(names, "usual")
assert len(usual[1]) == COUNT
for limit in (20, 24):
    assert pack(names, f"limit{limit}", limit) == usual, limit
