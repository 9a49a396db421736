# Reviews

## 2027-01-07, at d22f78f
One bug, of speed. I saw no panic, and no broken rule from NOTES.md. All the takes were made up.

### Bug: faint mains hum makes one tap take six minutes to pack
**Input.** One tap, with the recorder left running for ten minutes in a room with a 50 Hz hum at -70 dB. That's 28,800,000 samples, within the limit. Save this as hum.py, and run `python3 hum.py 600 0.0003`, then `tmp/main pack hum.wav --out bank`.

    import math, random, sys, wave
    seconds, hum = int(sys.argv[1]), float(sys.argv[2])
    random.seed(1)
    sine = lambda hz, n: math.sin(math.tau * hz * n / 48000)
    mains = [sum(hum / h * sine(50 * h, n) for h in range(1, 12)) for n in range(960)]
    level = lambda n: .5 * math.exp(-n / 19200) * sine(1180, n) + mains[n % 960] + random.uniform(-1.5e-4, 1.5e-4)
    with wave.open("hum.wav", "wb") as w:
        w.setparams((1, 3, 48000, 0, "NONE", ""))
        w.writeframes(b"".join(round(level(n) * 2**23).to_bytes(3, "little", signed=True) for n in range(48000 * seconds)))

**Right answer.** Seconds. Without the hum (`600 0`) the same take packs in 3.3 s, and its first minute, with the hum, in 0.4 s. README.md gives 17 s for ten minutes packed whole.

**What it did.** It took 354 s, printing nothing until the end. The sound was ok, so none of that was a trial. Five minutes of the take needed 38 s, and another ten-minute take with hum needed 189 s. Ten minutes of taps exactly 2 s apart, packed whole, needed 163 to 239 s, against 24 s when they were unevenly spaced. Up to four of these ran at once, on four cores.

### For the owner to decide
Each of these follows README.md or NOTES.md, but could hurt. In the first three, the bank held glass-001.clink to glass-005.clink, and the command was `pack glass.wav --out bank --split --prune`.
1. **Should an empty or silent take cost all its earlier sounds?** With a bare 44-byte header as glass.wav, or a second of zeros, 001 became a 26-byte silence, and 002 to 005 were removed. The row said `exact  ok`, and the exit code was 0. A recorder that died at once, or a muted input, gives such a file.
2. **Should a header that counts too few samples get a warning?** With all five taps in the file but only 0.2 s in its header's count, one hit was found, and 002 to 005 were removed. The exit code was 0.
3. **Should a take be pruned when none of its pieces was saved?** With two hits, and a file size limit of 0 standing in for a full disk, both rows were FAILED, yet 003 to 005 were removed. The bank then held neither split whole. The exit code was 1.
4. **Should pruning remove another recording's sound?** A glass-007.clink from a hand-cut glass-007.wav was removed as a leftover of glass.wav. It was listed.
5. **Should a take that's all but lost in reading be called ok?** A clipped 16-bit stereo tap with one channel inverted was saved with no tones, as `exact  ok`, since its clipped peaks fail to cancel by one step. A float tap with one stray sample of 1e9 got the same answer, since turning it down left only that sample.

### What else I tried
- About 8,000 odd signals of 1 to 20,000 samples, in all six encodings, at rates from 1 Hz to 192 kHz and budgets from 26 to 4,096. For most of those that weren't split, I checked the budget, the played length, that retuning succeeds, and each flag against a run at the trial budget. Three small files took 24 s each to split, but their rate was 1 Hz, which no user would have.
- Takes of 30,000,000 samples and one more, the ends of the options' ranges, and 256 KB budgets on a tap and on noise.
- WAV and .clink files cut short, 600 damaged headers, chunks that hold the word `data`, a take that's rewritten while it's packed, and `play` piped into `pack`. A piped WAV file whose header gives its size as unknown (0xFFFFFFFF) is refused as cut short.
- Pruning among near-miss names, huge numbers, a recording, a folder, a pipe and a link, and with takes whose names are long, aren't UTF-8 or hold a newline.
- A take, a bank and an output reached through a link. A link at a sound's own name fails that sound with "access is denied", and isn't changed. If it leads out of the bank, the user is also told to edit package.stet.
