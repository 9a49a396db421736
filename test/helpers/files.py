# Reads files, and writes the takes and sounds that the scripts give to the program.
import os, struct, zlib

RATE = 48000


def read(name):
    with open(name, "rb") as file:
        return file.read()


def write(name, contents):
    with open(name, "wb") as file:
        file.write(contents)


def format_chunk(rate=RATE, bits=16, channels=1, tag=1):
    """The tag is 1 for integers, and 3 for floats."""
    width = channels * bits // 8
    return struct.pack("<4sIHHIIHH", b"fmt ", 16, tag, channels, rate, rate * width, width, bits)


def save_wav(name, frames, **form):
    """Like Python's own writer, this doesn't pad frames of an odd size."""
    start = b"WAVE" + format_chunk(**form) + b"data" + struct.pack("<I", len(frames))
    write(name, b"RIFF" + struct.pack("<I", len(start) + len(frames)) + start + frames)


def save_sparse_wav(name, length, start=b"", bits=16, channels=1, tag=1, junk=0, is_format_last=False):
    """Its junk, and the frames after `start`, are holes that take no room on the disk."""
    form = (b"fmt ", 16, format_chunk(RATE, bits, channels, tag)[8:])
    data = (b"data", length * channels * bits // 8, start)
    with open(name, "wb") as file:
        file.seek(12)
        for chunk, size, body in [(b"JUNK", junk, b""), *([data, form] if is_format_last else [form, data])]:
            file.write(chunk + struct.pack("<I", size) + body)
            file.seek(size + size % 2 - len(body), os.SEEK_CUR)
        end = file.truncate()
        file.seek(0)
        file.write(b"RIFF" + struct.pack("<I", end - 8) + b"WAVE")


def save_silent_clink(name, length):
    body = b"CLK1" + struct.pack("<4IH", RATE, length, 0, 0, 1)
    write(name, body + struct.pack("<I", zlib.crc32(body)))
