#!/usr/bin/env python3
# Runs the built program, $PROGRAM, on one tap in ten minutes of mains hum at -70 dB.
import random
from helpers.files import RATE
from helpers.steady import TEN_MINUTES, hum, pack, save, tap, time_allowed

random.seed(1)
allowed = time_allowed()
save("hum.wav", TEN_MINUTES, tap(6 * RATE), hum(0.0003))
row, _ = pack("hum.wav", allowed)
assert row.split()[3] == "ok", row
