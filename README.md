# clink

clink is a command for Foley artists, and anyone else with thousands of recorded taps on glasses, pipes and pans. It stores each one as a few milliseconds of real attack and a list of fading tones, which can be played back at any pitch. A two-second tap on a glass goes from 192 KB to 1 KB. A report flags the sounds that are too noisy to be stored this way.

## Try it
Run these commands from the top of a fresh checkout. The first builds the program, and prints only its progress.

    $ stet build -o tmp/clink

Pack three short, made-up takes that come with the tests, into at most 52 bytes each. The report says how well each one was matched.

    $ tmp/clink pack test/takes/split/one.wav test/takes/pan.wav test/takes/hiss.wav --out tmp/bank --budget 52
    bytes  tones  match dB  verdict           recording
       52      2      39.1  ok                test/takes/split/one.wav
       47      1       0.3  NEEDS MORE BYTES  test/takes/pan.wav
       47      1       0.1  TOO NOISY         test/takes/hiss.wav
    1 ok, 1 too noisy, 1 short of bytes, 0 failed

The single tap is ok, the pan has more tones than 52 bytes can hold, and hiss doesn't ring at all. List the tones that were found in the tap.

    $ tmp/clink show tmp/bank/one.clink
    256 samples at 2048 Hz, in 52 bytes: 19.0 ms of silence, 4.9 ms of attack and 2 tones
    pitch Hz  level dB  phase deg  half-life ms
      300.01     -15.9        115          13.9
      904.82     -70.6       -173          32.8

Play it into a WAV file as it was recorded, and then an octave lower, which makes it twice as long. `play` prints nothing when it succeeds. To run those two again, add `--replace`.

    $ tmp/clink play tmp/bank/one.clink --out tmp/one.wav
    $ tmp/clink play tmp/bank/one.clink --semitones -12 --out tmp/lower.wav
    $ wc -c tmp/bank/one.clink tmp/one.wav tmp/lower.wav
      52 tmp/bank/one.clink
     812 tmp/one.wav
    1580 tmp/lower.wav
    2444 total

For your own takes, leave out `--budget`, and read [Limits](#limits) before you trust an ok. Every command has `--help`. The exit code is 1 if a file couldn't be read, written or removed, and 2 for a wrong option.

## Packing
`pack` reads WAV files, which are called *takes*, and treats each as one hit unless you add `--split`. It saves glass.wav as glass.clink in the folder that `--out` names. `--budget` is the most bytes that a file may take, which is 1,024 by default. Of those, 26 are fixed and each tone takes 8. `--attack` is how much of the hit is kept as samples, which is 5ms by default.

The report's *match* is how far the playback's error is below the recording. Under 13 dB, a sound is flagged, and is packed once more to see whether bytes are all that it lacks. That *trial budget* is twice yours, or 2,048 bytes if that's more, and 4 GiB at most.
- **ok** means that the sound misses no more than 5% of the recording's energy.
- **NEEDS MORE BYTES** means that it's flagged, but would be ok at the trial budget, with the same `--attack`.
- **TOO NOISY** means that it's flagged at the trial budget too. A still larger budget may yet rescue it.
- **FAILED** means that nothing was saved or replaced. The reason is on standard error.

A flagged sound is saved all the same, and doesn't change the exit code. Its file, bytes, tones and match are those of your own budget.

### Splitting a take
`pack --split` cuts a take into a *piece* for each hit. Each piece is packed as a recording of its own, with the whole budget and its own attack and verdict.

    $ tmp/clink pack test/takes/split/glass.wav --out tmp/bank --split --budget 52
    bytes  tones  match dB  verdict  recording
       52      2      39.3  ok       test/takes/split/glass.wav hit 1 at 0.096s
       52      2      30.1  ok       test/takes/split/glass.wav hit 2 at 0.291s
       52      2      38.4  ok       test/takes/split/glass.wav hit 3 at 0.536s
    3 ok, 0 too noisy, 0 short of bytes, 0 failed

Those are saved as glass-001.clink, glass-002.clink and glass-003.clink, and each time is that of the cut. The hits are found by this rule:
- A sample is *loud* if it isn't zero and is at least `--floor` percent of the take's peak. That's a whole number from 1 to 100, and 5 by default.
- The first loud sample is a *jump*. So is any loud sample that's more than twice the size of every sample from 55 ms to 5 ms before it.
- A jump starts a *hit* unless another jump comes `--gap` or less before it, so a quick rattle stays together. The gap is 100ms by default, and 10ms at least.
- The take is cut 1 ms before each hit, and what comes before the first cut is left out. A take with no loud sample has no hit, and is refused.

A piece that can't be saved has a FAILED row, and the others keep their numbers. A take that's refused has one FAILED row, and nothing of its own is saved, replaced or removed.

### Clearing away leftover numbers
If a later run finds fewer hits, the earlier run's higher numbers stay, unless you add `--prune`. That removes each take's sounds whose numbers are above the count of pieces that it gave this time. They're listed after the report, by take and then by number.

    $ tmp/clink pack test/takes/split/glass.wav --out tmp/bank --split --budget 52 --floor 30 --prune
    bytes  tones  match dB  verdict           recording
       52      2      12.9  NEEDS MORE BYTES  test/takes/split/glass.wav hit 1 at 0.096s
       52      2      38.4  ok                test/takes/split/glass.wav hit 2 at 0.536s
    1 ok, 0 too noisy, 1 short of bytes, 0 failed
    removed glass-003.clink

- A name has to be spelled exactly as `--split` would spell it, so glass.clink, glass-04.clink, glass-0004.clink, Glass-006.clink and glass-big-004.clink stay. Subfolders aren't searched.
- A take with any FAILED row has nothing removed, whether it was refused or a piece couldn't be saved. The other takes are still pruned.
- A file that holds something other than a packed sound could be a recording, so it stays. So does one that the system won't read or remove. For either, the reason is on standard error, the others still go, and the exit code is 1.
- `--prune` without `--split` is a wrong option.

## Playing
`play` writes a 24-bit mono WAV file, to `--out` or to a pipe. `--semitones` retunes it like tape, so an octave up is half as long, and it peaks no more than 3 dB above what tape would give.

If `--out` names a file that isn't empty, or a link to one, `play` refuses and leaves it alone. Add `--replace` to write over it, though never over the sound that's being played. Pipes, devices and standard output need no `--replace`, and without `--out` it's a wrong option.

## Limits
The program has only been tried on made-up takes, and never on a real recording.

**What can be read**
- A take has to be an uncompressed WAV file of 8, 16, 24 or 32-bit integers, or 32 or 64-bit floats. One whose floats go past full scale is turned down to fit.
- A take may have up to 30,000,000 samples in each channel, which is 10 minutes 25 seconds at 48 kHz. A longer one fails, even with `--split`, and a plain file does so from its header. A pipe is read whole, up to 4 GiB, before it can be refused. Longer .clink files from earlier versions still play.
- A take's channels are averaged, and rounded to 24 bits. If that leaves the whole take silent, because the channels cancel or it's too quiet, it fails, unless all its samples were zero to begin with.

**When ok can mislead**
- Rumble or a constant offset counts as matched energy, so it can make a scrape ok.
- One wild sample in a file of floats can hide the tap, since the take is turned down to fit that sample. The row still says ok.
- Channels that only nearly cancel are packed as the little that's left, and may be called ok. One mean of more than half a 24-bit step, which is about -144 dB, is enough to pass the check for silence.

**Splitting and pruning**
- Room tone or an offset above the floor becomes hit 1. A higher `--floor` can cure that.
- A tap that doesn't double what's still ringing stays in the piece before.
- A ring is cut off where its piece ends. What's left of it is part of the next piece.
- Like any recording, a piece plays as silence until just before it reaches a tenth of its own peak. So a faint touch within the gap before a hard tap starts the piece, but isn't heard.
- A leftover is known only by its name. So pruning glass.wav also removes a sound that you once packed from a hand-cut glass-007.wav.

**Retuning**
- Tuning is rounded to a hundredth of a semitone, and goes up to 120 semitones either way.
- What it pushes past half the sample rate is left out, though a little of what's just past can be heard in the sound's resampled start. Tuning up also turns down what lands in the top twentieth of the range, by up to 4.4 dB once that start is over.
- "Tape" is a windowed sinc with 16 zero crossings on each side. A rare sound can be over 3 dB above what a sharper filter would give, such as one whose whole energy is pushed to just past half the sample rate.

**Other programs**
- clink looks at a name before it replaces or removes a file. A file that another program puts there after the last look is still lost.

**Memory and time**
- A take is held in memory while it's packed, and one of 30,000,000 samples needs 1.1 GB. Each core packs its own, so for a batch of such takes allow 1.4 GB for each core, or set `STET_CORES=1` to pack one at a time. A pipe or a file of floats is also held whole while it's read, which takes its own size. Running out of memory ends the whole batch.
- A sound that never dies away, such as hum, could keep the search busy for minutes. So where over 3,000,000 samples follow the attack, the search has a limit of work, which grows with the budget. It first fits its tones less carefully, and then stops, which may leave some of the budget unspent.

## Speed
On four cores, a library of 1,000 takes of 0.4 to 3 seconds packs in about 2.2 seconds and 45 MB. A flagged sound also takes the time of its trial, so at a budget of 512, where 373 are flagged, the library takes 4.3 seconds. Playing one takes about 2.4 ms and 3.4 MB, most of it to start the program and sync the file. Retuning adds about half a millisecond. The few sounds that have to be resampled for long (see below) take about a fifth of a second and 4 MB for each million samples.

A take that rings for a minute packs in 1 second and 117 MB. One tap in ten minutes takes 6 seconds, or 9 with mains hum. Ten minutes of taps packed whole take up to about 30, with their trial. Eight takes of the greatest length took 3.4 GB on four cores.

A take that's split stays on one core, which packs its pieces one after another. Ten minutes with 400 taps take 1.4 seconds and 116 MB, where the 400 pieces as separate files take 1.2 seconds on one core. Packed whole, or as one piece, that take needs about 1 GB.

To time a build on that library:

    stet build bench/library.stet -o tmp/library && tmp/library tmp/takes
    bench/time.py tmp/clink tmp/takes tmp/scratch

## How it works
Each round of the search looks at the spectrum of what's left through windows of several lengths, and fits a fading sine wave to each high peak. Neighbors are then fitted together, which tells apart the close pairs that make a glass beat. Last, the tones are rounded and subtracted one at a time, strongest first, by an exact check (src/residual.stet) that drops any that don't help. The file's format is at the top of src/sound.stet.

A retuned sound starts as its untuned playback, resampled. Oscillators take over once they'd play what tape does, which is usually within a few hundredths of a second. That waits for any clipping to end, and for any tone that's very near half the sample rate, before or after retuning, since such a tone can be faint at each sample and loud in between. A sound that could be at its loudest as it ends is resampled throughout. src/retuning.stet makes all of those choices.

src/batch.stet shares the takes among the cores, src/drafting.stet makes each one's sounds in memory, and src/bank.stet saves them under the names that src/naming.stet spells. src/output.stet decides where `play` may write.

The search is greedy, so the last bit of one sum can change which tones it finds. The vector code therefore keeps the plain code's order of arithmetic, and gives the same files on any processor.

## What's proved
In short, it's proved that every stored tone helps and fades, that a file fits its budget, and that a sound plays for its recorded length unless it's retuned. That the search finds good tones, and that retuning sounds like tape, are only tested.

A *claim* is a rule in the code that the compiler proves for every input. Anything that's called *only tested* has been tried on examples and generated inputs. Packing and playback are both proved against one description of a sound's samples, `Sound.sample_at` in src/sound.stet. A claim covers the calls that return, so it doesn't rule out a panic unless it says so.

**Packing**

"The recording" here is what the reader gives, which is one channel of 24-bit samples. That it has all of your file's samples, at the right levels, is only tested, apart from what's under Reading below.
- A tone that's offered is kept exactly when its rounded form reduces the sum of the squared errors after the attack, before clipping. So each tone in a packed file helps, and even clipped they're together closer to the recording than silence is. That the search finds good tones, or any, is only tested.
- No file that `pack` saves is larger than the budget, and it has no other way to write one.
- `pack` looks at what has a sound's name before each save, and only saves if that check finds no file of another format. That the check tells a packed sound from other files is only tested.
- A packed file reads back as the sound that was packed, with the recording's length and rate.
- The attack is a stretch of the recording, and each of its samples is stored to within a 32nd of its own size, plus about a 4,000th of the loudest one and one 24-bit step.
- The attack's full length is `--attack`, or less if that would take over half of the budget after the file's fixed 26 bytes. It starts an eighth of that length before the first sample that reaches a tenth of the peak, or else at the recording's start. All before it is under a tenth of the peak. Turning `--attack` into a number of samples is only tested.
- A sound is flagged exactly when what its file plays misses more than 5% of the recording's energy, added up in whole numbers. The decibels and the printed report are only tested.
- A flagged sound NEEDS MORE BYTES exactly when its trial, with the same recording and attack at the trial budget, misses no more than 5%. No other sound gets a trial. That a later run at that budget finds the same tones as the trial did is only tested.

**Splitting**
- The hits that are found are exactly those of the rule above, at any rate, floor and gap, with each time rounded to the nearest sample, halves up, and at least one.
- Each hit is in a piece of its own, which is cut 1 ms before it or at the take's start. From the first cut to the take's end, every sample is in exactly one piece, and nothing before that cut is loud.
- Every piece has a loud sample, and a take that has a loud sample has a piece. That a take with no pieces gets one FAILED row is only tested.
- Each piece gets one sound, in order, with its number and the time of its cut. That sound has the piece's length and rate, fits the budget, and has only tones that help on the piece's own samples. It's made by the same code as a whole take's, so the claims on packing cover it.
- That it's byte for byte the sound of those samples in a file of their own is only tested. So are reading `--floor` and `--gap`, the files' names and the report's rows.

**Pruning**
- `pack` removes nothing unless it has both `--split` and `--prune`, and saves nothing once it has begun to remove. That the sounds and rows are the same as without `--prune` is only tested.
- A name is only picked for removal if the report has rows for that take's pieces, none of that take's rows is FAILED, and its number is above all of theirs. That every piece has a row, and that a row is FAILED unless its sound was saved, are only tested. So it's only tested that pruning spares the sounds that were just saved, and those that nothing has replaced.
- That every leftover is picked, their order, the rule on leading zeros and getting a take's name from its path are only tested.
- `pack` tries to print a line for a name exactly when the system has said that its removal succeeded. The line's text, and the path that's made from the name, are only tested.
- Before it removes anything but a link, it makes the same check for a file of another format as before a save. That folders and pipes stay is only tested.

**Playback**
- Without `--replace`, `play` looks at what `--out` names before it writes, and only writes if that check finds no file with anything in it. That the check knows a file that isn't empty, and a link to one, is only tested. So is a second check once the sound is written, which isn't made if `--out` is a link.
- Unless it's retuned, `play` writes exactly as many samples as the sound has. At any tuning, the WAV header gives the rate and the number of samples that follow it.
- Unless it's retuned, every sample that it writes is the one that packing judged, in the same place, given the laws of floats below.
- Every tone that a file can hold has a level that falls at each sample, and it's silent for good once that has run out. That the played samples follow that level is only tested.
- Once the oscillators have taken over, a retuned tone stops no later than that point would come on a faster or slower tape. That it doesn't stop sooner, and that each tone is given the right speed and start for the tuning, are only tested.
- At any tuning, rounding can't make a tone grow louder: no sample is above an earlier level of that tone by more than 0.1% and two 24-bit steps. This rests on a check that's made as each tone begins to play, that it fades and starts within range.

**Reading**
- No input can make the WAV reader or the .clink reader panic.
- A file that's read whole is read no further than 4 GiB and 8 bytes, which is the most that a WAV file can hold. That a file of the wrong format is refused from its first bytes is only tested.
- The length that's accepted from a header is never more than 30,000,000 samples in each channel. A whole 24-bit mono file, as `play` writes one, is refused if it's longer, and otherwise its header is read with the right length and rate. For other WAV files that's only tested, as is refusing a plain file before its samples are read.
- A header that counts no samples is only accepted if the file ends where they would begin.
- The fast reader for 24-bit files gives each mono sample that it reads exactly, and each stereo pair's mean to the nearest step. It leaves a few samples to the general reader, which is only tested.

## Where the proofs stop
- **Three laws of IEEE floats are assumed** by the claims about the samples that `play` writes. They say when rounding, adding and converting whole numbers is exact (src/whole.stet), which the prover can't see. The tests try them at their limits, and slow/float_laws.stet, which is run by hand, tries the first on every 32-bit float and the others on over a hundred million numbers.
- **A tone's samples are defined by the oscillator,** since the prover can't follow `exp` or `cos`. That they have the pitch and the envelope that the format gives them is tested against a separate formula: the envelope for every decay and level, and the played samples for generated tones at any tuning.
- **Playback's proofs end at `pass_on`** in src/playback.stet, which hands each buffer to the writer. Writing those buffers, and saving each packed sound under its own name, are only tested.
- **Indexes and sums** in the search, the residual and playback are checked at run time where they aren't proved. A failure there would end the whole batch, and only tests say that no recording causes one.

## What's only tested
Besides what's marked so above, these have tests but no proof:
- The search, the FFT and the start of a retuned sound are in floating point. They're compared bit for bit with plain versions (src/plain_*.tests), and with made-up hits whose tones are known.
- That a retuned sound stays within 3 dB of tape is tested on drawn tones and noisy taps, against a separate resampler (src/tape.tests).
- The search's limit of work is only tested, apart from which lengths have one.
- So are the other values that the WAV reader gives, refusing a take that reads as silence, and reading a file through a buffer.
- So are sharing a batch among the cores, and trying again after running short of open files.

`stet prove --thorough` checks the proofs, and `stet test --thorough --scripts` runs the tests. Each module's tests are beside it, and those in src/commands/ run each command on a simulated machine. These scripts run the built program, with the helpers in test/helpers/:
- test/answers.py checks that unusual recordings still give the same bytes.
- test/hum.py times ten minutes of hum. slow/steady_takes.py, which is run by hand, times other long takes.
- test/long_takes.py tries the limit of length from both sides.
- test/open_files.py packs a batch under a real limit on open files.
- test/outputs.py plays to pipes, devices and a name that's taken meanwhile.
- test/prune.py prunes a bank of 20,000 sounds.
- test/split.py splits ten minutes with 400 taps, and compares each sound with that of its piece packed alone.
- test/studio.py packs 2,000 taps, and checks a few files against a separate decoder.
- test/usage.py tries a missing file, a wrong command and `--help`.
