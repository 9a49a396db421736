#!/usr/bin/env python3
# Times the built program, $PROGRAM, on long takes that never die away: the kinds that were once
# slow, and then some drawn ones. It takes a few minutes, so run it by hand, in an empty folder. A
# number as its argument draws other takes.
import os, random, sys

sys.path.insert(0, os.path.join(os.path.dirname(__file__), "../test"))
from helpers.files import RATE
from helpers.steady import TEN_MINUTES, hum, pack, save, sine, tap, time_allowed


def check(name, length, start, loop):
    save(f"{name}.wav", length, start, loop)
    row, seconds = pack(f"{name}.wav", allowed)
    print(f"{seconds:5.1f} s of {allowed:.0f}: {row}", flush=True)
    return row.split()[3]


def drawn_loop():
    period = round(2 ** random.uniform(7, 18))
    return random.choice([
        lambda: hum(10 ** random.uniform(-4, -1), period % 2000 + 100),
        lambda: tap(period, random.uniform(100, 20_000), period / random.uniform(2, 20)),
        lambda: [0.1 * sine(1000 * n / period, n) for n in range(period)],
        lambda: [random.uniform(-0.1, 0.1) for _ in range(period)],
    ])()


random.seed(int(sys.argv[1]) if sys.argv[1:] else 1)
allowed = time_allowed()
for minutes in (2, 5, 10):
    assert check(f"hum-{minutes}", minutes * 60 * RATE, tap(6 * RATE), hum(0.0003)) == "ok"
check("every-2s", TEN_MINUTES, [], tap(2 * RATE))
for number in range(8):
    check(f"drawn-{number}", random.randint(3_100_000, 30_000_000), [level / 2 for level in tap(RATE)], drawn_loop())
