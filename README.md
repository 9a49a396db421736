# clink

Stores a recorded knock or clink as a few milliseconds of real attack and a list of fading tones, which can be replayed or retuned. A two-second tap on a glass goes from 192 KB to 1 KB.

    stet build -o tmp/clink

    tmp/clink pack takes/*.wav --out bank
    tmp/clink show bank/glass.clink
    tmp/clink play bank/glass.clink --out glass.wav
    tmp/clink play bank/glass.clink --semitones -3.5 --out lower.wav

**`pack`** reads uncompressed WAV files with one hit in each, saves a .clink file for each in the folder, and prints a report. `--budget` is the most bytes that a file may take (1024 by default), and `--attack` is how much of the hit is kept as samples (5ms). A tone takes 8 bytes.

    bytes  tones  match dB  verdict    recording
     1018     94      52.0  ok         takes/glass.wav
     1018     94      37.3  ok         takes/knock.wav
     1018     94      28.3  ok         takes/pan.wav
     1018     94       1.0  TOO NOISY  takes/scrape.wav
    3 ok, 1 too noisy, 0 short of bytes, 0 failed

The match is how far the playback's error is below the recording. Under 13 dB, a sound is flagged as TOO NOISY, or as NEEDS MORE BYTES if the budget ran out while it was still giving strong tones. It's saved all the same.

**`play`** writes a 24-bit mono WAV file, to `--out` or to a pipe. Retuning acts like tape, so a lower sound is also longer. **`show`** lists a sound's tones.

The exit code is 1 if a file couldn't be read or written, and 2 for a wrong option.

## Speed
On four cores, a library of 1,000 takes of 0.4 to 3 seconds packs in about 2.5 seconds and 37 MB. Playing one takes about 2.4 ms and 3.4 MB, most of it to start the program and sync the file. A recording is held in memory while it's packed: one that rings for a minute takes 1 second and 117 MB.

To time a build on that library:

    stet build bench/library.stet -o tmp/library && tmp/library tmp/takes
    bench/time.py tmp/clink tmp/takes tmp/scratch

## How it works
Each round of the search looks at the spectrum of what's left through windows of several lengths, and fits a fading sine wave to each high peak. Neighbors are then fitted together, which tells apart the close pairs that make a glass beat. Last, the tones are rounded and subtracted one at a time, strongest first, by an exact check (src/residual.stet) that drops any that don't help. The file's format is at the top of src/sound.stet.

The search is greedy, so the last bit of one sum can change which tones it finds. The vector code therefore keeps the plain code's order of arithmetic, and gives the same files on any processor.

## What's proved
- A tone is kept exactly when its rounded form, as the oscillator plays it, reduces the sum of the squared errors that remain after the attack. That playback adds those same samples in the same place is only tested, and that they stay within the range of their lists is checked on every call.
- Every tone that a file can hold has an envelope that falls at each sample, and at its original tuning it's silent for good once that has run out. That the oscillator follows the envelope, and that retuned tones die away, is only tested.
- No file that `pack` saves is larger than the budget.
- Packing records the recording's length, a .clink file reads back as the sound that was saved, and at its original tuning that plays for exactly that many samples, by the count of the bytes that `play` writes.
- The attack is a stretch of the recording, and each of its samples is stored to within a 32nd of its own size, plus about a 4,000th of the loudest one and one 24-bit step. Finding the hit's start is only tested.
- A sound is flagged exactly when its measured error is over 5% of its energy. The measuring, and the choice between the two flags, are only tested.
- No input can make the WAV reader or the .clink reader panic.

## What's only tested
The search, the FFT, the oscillators and retuning are in floating point. They're compared bit for bit with plain versions (src/plain_*.tests), and with made-up hits whose tones are known, and their indexes and sums are checked at run time. Reading a file in pieces and sharing a batch among the cores are only tested too. test/answers.py checks that unusual recordings give the same bytes as before the program was tuned. test/studio.py runs the built program on 2,000 taps, and checks a few files against a separate decoder. No real recordings have been tried.
