#!/usr/bin/env python3
# Runs the built program, $PROGRAM, on a batch that would hold more files open than it's allowed.
import os, random, resource, subprocess, wave

COUNT = 200


def pack(names, folder, limit=None):
    def restrict():
        # The runtime keeps a few files open for each core, so the limits suit at most four.
        os.sched_setaffinity(0, sorted(os.sched_getaffinity(0))[:4])
        if limit:
            resource.setrlimit(resource.RLIMIT_NOFILE, (limit, limit))

    command = [os.environ["PROGRAM"], "pack", *names, "--out", folder, "--budget", "100"]
    done = subprocess.run(command, capture_output=True, preexec_fn=restrict, timeout=120)
    assert done.returncode == 0, (limit, done.stderr[:500])
    return done.stdout, {name: read(f"{folder}/{name}") for name in os.listdir(folder)}


def read(name):
    with open(name, "rb") as file:
        return file.read()


if not hasattr(os, "sched_setaffinity"):
    with open(os.environ["SKIP_FILE"], "w") as file:
        file.write("the number of cores can't be limited here")
    raise SystemExit

random.seed(1)
names = [f"{take}.wav" for take in range(COUNT)]
for name in names:
    with wave.open(name, "wb") as file:
        file.setparams((1, 2, 8000, 0, "NONE", ""))
        file.writeframes(random.randbytes(2 * random.randrange(100, 2000)))

usual = pack(names, "usual")
assert len(usual[1]) == COUNT
for limit in (20, 24):
    assert pack(names, f"limit{limit}", limit) == usual, limit
