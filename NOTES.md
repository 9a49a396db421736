# Notes

## Open questions
- Which filter is the tape's, in rule 21? I took a windowed sinc with 16 zero crossings on each side, which halves a pitch at half the sample rate. A much sharper one gave the same answer for every packed tap that was tried. But a sound whose whole energy is pushed to just past half the sample rate, with no sudden start, can be over 3 dB above what a sharper one leaves of it.

## Rules that must always hold
1. A tone is kept only if, rounded as it's stored, it brings the sound closer to my recording.
2. Every stored tone fades, so nothing rings forever.
3. A sound's file is never larger than the budget that I gave.
4. At its original tuning, a sound plays for exactly as many samples as I recorded.
5. The attack is my real recording, with finer steps for quiet values.
6. A sound that's too noisy for the method is flagged.
7. A bad file is refused with a reason, and neither crashes the batch nor costs me another sound, new or earlier.
8. Packing never destroys a recording.
9. Packing at the trial budget makes every NEEDS MORE BYTES sound ok, and no TOO NOISY one. That's twice my budget, or 2,048 bytes if that's more, and 4 GiB at most.
10. A take that reads as silence is refused, unless every sample of every channel in its file is zero. With `--split`, that one is refused too, since it has no hit.
11. A recording of more than 30,000,000 samples in each channel is refused, and a plain file from its header alone. Longer .clink files still play.
12. With `--split`, every sample from the first cut to the take's end is in exactly one piece, and nothing loud is left out.
13. A piece's sound is byte for byte what I'd get by packing just its samples. So rules 1 to 6 and 9 hold of each piece, while 10 and 11 are about the whole take.
14. Without `--split`, no answer depends on the rules for splitting.
15. Every file that `--prune` removes is listed, and every file that's listed is gone.
16. The sounds that a run saves, and their rows, are the same with `--prune` as without it.
17. Without `--prune`, nothing is removed.
18. Without `--replace`, `play` never changes a file that had anything in it.
19. Nothing is pruned from a take unless all of its new sounds were saved. So a refused take keeps its sounds.
20. A file that isn't a packed sound isn't pruned, unless it's empty. It gives a reason, and exit code 1.
21. Retuning never makes a sound much louder than tape would. At any tuning, it peaks no more than 3 dB above its untuned playback on a slower or faster tape, apart from a 24-bit step of rounding for each tone.

## Other rules
- Without `--split`, a recording is packed as one hit, however many taps it has.
- With `--split`, each time in the rule for finding hits becomes the nearest whole number of samples, halves up, and at least one. Both ends of the stretch from 55 ms to 5 ms before a sample count, and before the take there's silence.
- A piped take is read whole, up to 4 GiB, before it can be refused.
- A recording may be 8, 16, 24 or 32-bit integers, or 32 or 64-bit floats. Its channels are averaged. One whose floats go past full scale is turned down to fit.
- A WAV file whose header counts no samples is refused if anything follows that header. Otherwise the header's count is believed, and what follows those samples is ignored with no warning.
- A take that's both too long and cut short is said to be cut short.
- Within a recording or a piece, the sound starts where it first reaches a tenth of its own peak. The attack starts an eighth of its own length before that, and anything earlier plays as silence.
- The budget counts the whole file, of which 26 bytes are the header and checksum. The attack is cut short if it would take more than half of the rest.
- Some of the budget is left over when no further tone can be found that helps, or when a long recording's search reaches its limit of work. That limit is a count and not a time, so the same recording always gives the same sound.
- A sound is flagged when what it plays misses more than 5% of the recording's energy.
- A flag doesn't change the exit code. A sound may be said to NEED MORE BYTES while some of its budget is left over, since a larger one can also hold a longer attack.
- glass.wav is saved as glass.clink, which replaces any from an earlier run. Any other file of that name, unless it's empty, is left alone, and the recording fails. If two files of a batch would get the same name, ignoring case, nothing is packed. Names are compared before any take is read, so a refused take's name still clashes.
- With `--split`, those rules apply to glass-001.clink and so on, and a name that's taken fails only its own piece. glass.wav and glass-001.wav don't clash, but a piece does replace a sound that an earlier run made from glass-001.wav.
- A leftover is known by its name, whose number may be of any length. So pruning glass.wav also removes a sound that an earlier run made from glass-007.wav.
- A folder, a pipe or a device with a leftover's name stays, with no message. A symbolic link is removed, and not what it leads to. A file that can't be read to see what it is stays, as one that the system won't remove does.
- Nothing is removed until the report has been printed, and each file is listed as soon as it's gone. If its line can't be printed, it's named on standard error, and no more are removed. A run that's killed may leave one file unlisted.
- If the folder can't be listed, or synced after the removals, the reason is on standard error and the exit code is 1.
- A batch isn't packed in the order given, though it's reported in that order. Sounds are saved up to eight at a time on each core, so a run that's stopped may have any of them saved, each whole.
- A recording that can't be read, or a sound that can't be saved, for lack of open files is tried again alone, after the rest of the batch. It only fails if there are still too few.
- Retuning acts like tape: an octave up is half as long.
- Tuning is rounded to a hundredth of a semitone, and goes up to 120 semitones either way. What it pushes past half the sample rate is left out, though a little of what's just past can be heard in the sound's resampled start. Tuning up also turns down what lands in the top twentieth of the range, by up to 4.4 dB once that start is over.
- Playback clips at full scale. Whether a tone is kept is judged before clipping, so on an overloaded take a few kept tones may not improve what's played.
- `play` won't print a WAV file to a terminal that `--out` doesn't name.
- `--out` is standard output if it's /dev/stdout, /dev/fd/1 or /proc/self/fd/1, and then `play` writes wherever the shell has sent that. By any other name, a file that isn't empty needs `--replace`.
