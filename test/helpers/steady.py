# Makes long takes that never die away, and times the built program, $PROGRAM, on them.
import math, os, random, resource, subprocess
from .files import RATE, save_wav
from .program import start_clink

TEN_MINUTES = 600 * RATE


def sine(hertz, n):
    return math.sin(math.tau * hertz * n / RATE)


def tap(length, hertz=1180, life=19200):
    return [0.5 * math.exp(-n / life) * sine(hertz, n) for n in range(length)]


def hum(level, period=960):
    return [sum(level / h * sine(h * RATE / period, n) for h in range(1, 12)) for n in range(period)]


def save(name, length, start, loop):
    """Saves `loop` over and over, with faint hiss, and with `start` added at the start."""

    def raised(levels):
        return b"".join((round(level * 2**23) + 2**23 - 1024).to_bytes(3, "little") for level in levels)

    # The hiss is added to all of the samples at once, as one number.
    frames = bytearray((raised(loop) * (length // len(loop) + 1))[: 3 * length])
    frames[: 3 * len(start)] = raised(level + loop[n % len(loop)] for n, level in enumerate(start))
    hiss = int.from_bytes(random.randbytes(3 * length), "little") & int.from_bytes(b"\xff\x07\0" * length, "little")
    frames = bytearray((int.from_bytes(frames, "little") + hiss).to_bytes(3 * length, "little"))
    frames[2::3] = frames[2::3].translate(bytes(byte ^ 128 for byte in range(256)))
    save_wav(name, frames, bits=24)


def pack(name, max_seconds=3600):
    """Packs a take and removes it. Returns its row and the processor's seconds, which load affects less."""

    def restrict():
        resource.setrlimit(resource.RLIMIT_CPU, (math.ceil(max_seconds),) * 2)

    child = start_clink("pack", name, "--out", "bank", stdout=subprocess.PIPE, preexec_fn=restrict)
    report = child.stdout.read().decode()
    _, status, usage = os.wait4(child.pid, 0)
    os.remove(name)
    seconds = usage.ru_utime + usage.ru_stime
    assert status == 0, f"{name} wasn't packed after {seconds:.0f} s, and may take {max_seconds:.0f} s"
    return report.splitlines()[1], seconds


def time_allowed():
    """Ten times what one tap takes, in ten minutes of quiet."""
    save("quiet.wav", TEN_MINUTES, tap(6 * RATE), [0.0])
    return 10 * pack("quiet.wav")[1]
