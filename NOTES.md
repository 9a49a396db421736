# Notes

## Open questions
- **Should a piped take be refused from its header too?** Only a plain file is. A pipe is read whole first, up to 4 GiB, so a three-hour session takes 1.5 GB before it's refused. With less memory than that, it would end the batch.
- **Should a take that's refused still count when names clash?** Names are compared before any take is read. So good/tap.wav and a bad flipped/tap.wav in one batch pack nothing, though no earlier sound is touched.

## Rules that must always hold
1. A tone is kept only if, rounded as it's stored, it brings the sound closer to my recording.
2. Every stored tone fades, so nothing rings forever.
3. A sound's file is never larger than the budget that I gave.
4. At its original tuning, a sound plays for exactly as many samples as I recorded.
5. The attack is my real recording, with finer steps for quiet values.
6. A sound that's too noisy for the method is flagged.
7. A bad file is refused with a reason, and neither crashes the batch nor costs me another sound, new or earlier.
8. Packing never destroys a recording.
9. Packing at the trial budget makes every NEEDS MORE BYTES sound ok, and no TOO NOISY one. That's twice my budget, or 2,048 bytes if that's more, and 4 GiB at most.
10. A take that reads as silence is refused, unless every sample of every channel in its file is zero.
11. A recording of more than 30,000,000 samples in each channel is refused, and a plain file from its header alone. Longer .clink files still play.

## Other rules
- A recording is packed as one hit, so a take with several taps or a bounce has to be cut up first.
- A recording may be 8, 16, 24 or 32-bit integers, or 32 or 64-bit floats. Its channels are averaged. One whose floats go past full scale is turned down to fit.
- A WAV file whose header counts no samples is refused if anything follows that header. Otherwise the header's count is believed, and what follows those samples is ignored with no warning.
- A take that's both too long and cut short is said to be cut short.
- A hit starts where it first reaches a tenth of its peak. The attack starts an eighth of its own length before that, and anything earlier plays as silence.
- The budget counts the whole file, of which 26 bytes are the header and checksum. The attack is cut short if it would take more than half of the rest.
- Some of the budget is left over when no further tone can be found that helps.
- A sound is flagged when what it plays misses more than 5% of the recording's energy.
- A flag doesn't change the exit code. A sound may be said to NEED MORE BYTES while some of its budget is left over, since a larger one can also hold a longer attack.
- glass.wav is saved as glass.clink, which replaces any from an earlier run. Any other file of that name, unless it's empty, is left alone, and the recording fails. If two files of a batch would get the same name, ignoring case, nothing is packed.
- A batch isn't packed in the order given, though it's reported in that order. Sounds are saved up to eight at a time on each core, so a run that's stopped may have any of them saved, each whole.
- A recording that can't be read or saved for lack of open files is tried again alone, after the rest of the batch. It only fails if there are still too few.
- Retuning acts like tape: an octave up is half as long.
- Tuning is rounded to a hundredth of a semitone, and goes up to 120 semitones either way. What it pushes past half the sample rate is left out.
- Playback clips at full scale. Whether a tone is kept is judged before clipping, so on an overloaded take a few kept tones may not improve what's played.
- `play` won't write over its own input, or print a WAV file to a terminal that `--out` doesn't name.
