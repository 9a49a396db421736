# Reviews

## 2027-01-07, at d22f78f
One bug, of speed. I saw no panic, and no broken rule from NOTES.md. All the takes were made up.

### Bug: faint mains hum makes one tap take six minutes to pack
**Input.** One tap, with the recorder left running for ten minutes in a room with a 50 Hz hum at -70 dB. That's 28,800,000 samples, within the limit. Save this as hum.py, and run `python3 hum.py 600 0.0003`, then `tmp/main pack hum.wav --out bank`.

    import math, random, sys, wave
    seconds, hum = int(sys.argv[1]), float(sys.argv[2])
    random.seed(1)
    sine = lambda hz, n: math.sin(math.tau * hz * n / 48000)
    mains = [sum(hum / h * sine(50 * h, n) for h in range(1, 12)) for n in range(960)]
    level = lambda n: .5 * math.exp(-n / 19200) * sine(1180, n) + mains[n % 960] + random.uniform(-1.5e-4, 1.5e-4)
    with wave.open("hum.wav", "wb") as w:
        w.setparams((1, 3, 48000, 0, "NONE", ""))
        w.writeframes(b"".join(round(level(n) * 2**23).to_bytes(3, "little", signed=True) for n in range(48000 * seconds)))

**Right answer.** Seconds. Without the hum (`600 0`) the same take packs in 3.3 s, and its first minute, with the hum, in 0.4 s. README.md gives 17 s for ten minutes packed whole.

**What it did.** It took 354 s, printing nothing until the end. The sound was ok, so none of that was a trial. Five minutes of the take needed 38 s, and another ten-minute take with hum needed 189 s. Ten minutes of taps exactly 2 s apart, packed whole, needed 163 to 239 s, against 24 s when they were unevenly spaced. Up to four of these ran at once, on four cores.

### For the owner to decide
Each of these follows README.md or NOTES.md, but could hurt. In the first three, the bank held glass-001.clink to glass-005.clink, and the command was `pack glass.wav --out bank --split --prune`.
1. **Should an empty or silent take cost all its earlier sounds?** With a bare 44-byte header as glass.wav, or a second of zeros, 001 became a 26-byte silence, and 002 to 005 were removed. The row said `exact  ok`, and the exit code was 0. A recorder that died at once, or a muted input, gives such a file.
2. **Should a header that counts too few samples get a warning?** With all five taps in the file but only 0.2 s in its header's count, one hit was found, and 002 to 005 were removed. The exit code was 0.
3. **Should a take be pruned when none of its pieces was saved?** With two hits, and a file size limit of 0 standing in for a full disk, both rows were FAILED, yet 003 to 005 were removed. The bank then held neither split whole. The exit code was 1.
4. **Should pruning remove another recording's sound?** A glass-007.clink from a hand-cut glass-007.wav was removed as a leftover of glass.wav. It was listed.
5. **Should a take that's all but lost in reading be called ok?** A clipped 16-bit stereo tap with one channel inverted was saved with no tones, as `exact  ok`, since its clipped peaks fail to cancel by one step. A float tap with one stray sample of 1e9 got the same answer, since turning it down left only that sample.

### What else I tried
- About 8,000 odd signals of 1 to 20,000 samples, in all six encodings, at rates from 1 Hz to 192 kHz and budgets from 26 to 4,096. For most of those that weren't split, I checked the budget, the played length, that retuning succeeds, and each flag against a run at the trial budget. Three small files took 24 s each to split, but their rate was 1 Hz, which no user would have.
- Takes of 30,000,000 samples and one more, the ends of the options' ranges, and 256 KB budgets on a tap and on noise.
- WAV and .clink files cut short, 600 damaged headers, chunks that hold the word `data`, a take that's rewritten while it's packed, and `play` piped into `pack`. A piped WAV file whose header gives its size as unknown (0xFFFFFFFF) is refused as cut short.
- Pruning among near-miss names, huge numbers, a recording, a folder, a pipe and a link, and with takes whose names are long, aren't UTF-8 or hold a newline.
- A take, a bank and an output reached through a link. A link at a sound's own name fails that sound with "access is denied", and isn't changed. If it leads out of the bank, the user is also told to edit package.stet.

## 2027-01-07, at 6a44864
This one looked where the review above didn't: at what retuned sounds play, and at whether a verdict can mislead. One bug, a wrong answer with no warning. I saw no panic. All the takes were made up.

### Bug: tuning an "ok" sound down can add a full-scale shriek
**Input.** A half-second tap that peaks at -11 dB, made of one ring and a short burst of noise. Save this as tap.py:

    import math, random, sys, wave
    random.seed(int(sys.argv[1]))
    level = lambda t: .2 * math.exp(-t / .1) * math.sin(math.tau * 1180 * t) + .1 * math.exp(-t / .01) * random.uniform(-1, 1)
    with wave.open("tap.wav", "wb") as w:
        w.setparams((1, 3, 48000, 0, "NONE", ""))
        w.writeframes(b"".join(round(level(n / 48000) * 2**23).to_bytes(3, "little", signed=True) for n in range(24000)))

Then run:

    python3 tap.py 365
    tmp/main pack tap.wav --out bank
    tmp/main play bank/tap.clink --semitones -12 --out lower.wav

**Right answer.** The same tap, lower and longer, and about as loud. README.md and NOTES.md both say that retuning acts like tape. For "tape" below, I slowed the program's own untuned playback with a separate sinc resampler.

**What it did.** `pack` said `28.4  ok`, and the untuned playback peaks where it should. But lower.wav has a burst from 10 ms to 36 ms that clips at full scale, and that has more energy than the whole tap. The exit code was 0, with no warning. One cent down is enough, while tuning up is fine.

| `--semitones` | peak on tape | peak as played | clipped samples | difference from tape, against the tap's energy |
|-|-|-|-|-|
| 0.01 | -11.2 dB | -11.2 dB | 0 | -38.7 dB |
| -0.01 | -11.1 dB | 0.0 dB | 129 | +7.9 dB |
| -3.5 | -10.3 dB | 0.0 dB | 169 | +6.7 dB |
| -12 | -10.2 dB | 0.0 dB | 244 | +5.6 dB |

`show` lists a tone of 23999.97 Hz at +9.2 dB in this sound, which is 20 dB above the take's peak. An octave down, that's 12 kHz, and so well within hearing.

**How often.** With the default options:
- For seeds 0 to 499 of tap.py, 37 peaked over 6 dB higher an octave down than untuned. Seeds 14 and 224 clip too.
- So did 25 of 1,500 varied taps, in 16 and 24 bits at 44.1, 48 and 96 kHz. The worst rose by 22 dB, and the worst that was called ok by 16 dB.
- It's rarer in takes that are filtered at 20 kHz, but 2 of 800 still rose by 10 and 12 dB. Both were called ok.

### For the owner to decide
Each of these follows README.md or NOTES.md, but could hurt.
1. **Should `play --out` replace a recording?** `play bank/pan.clink --out rec.wav` replaced the take in rec.wav, with no message and exit code 0. It replaces another .clink file too. README.md's own example, `play bank/glass.clink --out glass.wav`, would cost the original if it were run in the takes' folder. Rule 8 only covers packing.
2. **Should rumble or an offset that nobody can hear make a scrape ok?** Two seconds with a burst of fading noise that peaks at -25 dB were `1.5  TOO NOISY`. With an 8 Hz rumble at -30 dB added, they were `17.0  ok`, and with a constant offset of 0.02, `16.5  ok`. The inaudible part counts as energy that was matched.
3. **Should the room tone before the first tap be a hit?** Four taps at -26 dB, with a constant offset of 0.003, split into five pieces, all ok. The first was only the half second before the first tap, so every tap's number was one too high. Hiss that peaks at -51 dB did the same, though that piece was flagged. The first loud sample is always a jump, however steady the sound.
4. **Does the race before a save matter?** README.md names it. A recording that I put at a sound's name while that sound was being saved was replaced in 100 tries out of 100, with my script watching for the moment. It seems unlikely by accident.

### What else I tried
- 400 taps built from 1 to 12 known tones, some 0.3 Hz apart, at three budgets. The worst match was 27 dB. Another 120, of up to ten seconds at 192 kHz, each packed in under 4 s.
- Tuning 800 taps up by 3 to 24 semitones, and one sound to both ends of the range. A soft touch before a tap, a minute of hiss, and a take of 8,500 hits, which took 54 s to split.
- One take with broadcast chunks, with its format after its samples or across a 4 KB boundary, with extensible headers and with up to 64 channels. Each gave the same sound, from a file and from a pipe. Some are refused with a misleading reason: RF64 "isn't a WAV file", a plain 20-bit header gets "only uncompressed WAV files can be read", and an odd chunk without its padding, or a data size that counts the padding, is "cut short".
- A batch of 20,000 takes, each compared with its sound packed alone, and three runs into one bank at once. Runs that were interrupted or killed left only whole sounds, and a few hidden `.saving~` files, which a full run cleared away.
- `--prune` with a full standard output, which removed nothing. Odd spellings of options, folders and names. Maße.wav and Masse.wav are said to clash, as are two names that differ by a leading space.

Still not tried: real recordings, a removal that the real system refuses, and the race before a removal.
