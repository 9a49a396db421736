# Notes

## Rules that must always hold
1. A tone is kept only if, rounded as it's stored, it brings the sound closer to my recording.
2. Every stored tone fades, so nothing rings forever.
3. A sound's file is never larger than the budget that I gave.
4. At its original tuning, a sound plays for exactly as many samples as I recorded.
5. The attack is my real recording, with finer steps for quiet values.
6. A sound is flagged when what it plays misses more than 5% of my recording's energy. Packing at the trial budget makes every NEEDS MORE BYTES sound ok, and no TOO NOISY one. That's twice my budget, or 2,048 bytes if that's more, and 4 GiB at most.
7. A bad file is refused with a reason, and neither crashes the batch nor costs me another sound, new or earlier.
8. A take that reads as silence is refused, unless every sample of every channel in its file is zero. With `--split`, that one is refused too, since it has no hit.
9. A take of more than 30,000,000 samples in each channel is refused, and a plain file from its header alone.
10. Packing never destroys a recording. A file that isn't a packed sound is neither replaced nor pruned, unless it's empty. It gives a reason, and exit code 1.
11. With `--split`, every sample from the first cut to the take's end is in exactly one piece, and nothing loud is left out. A piece's sound is byte for byte what I'd get by packing just its samples. So rules 1 to 6 hold of each piece, while 8 and 9 are about the whole take.
12. Only `--prune` removes anything, and only from a take whose new sounds were all saved. It changes neither those sounds nor their rows. Every file that it removes is listed, and every file that's listed is gone.
13. Without `--replace`, `play` never changes a file that had anything in it.
14. At any tuning, a sound peaks no more than 3 dB above its untuned playback on a slower or faster tape, apart from a 24-bit step of rounding for each tone. Tape is a windowed sinc with 16 zero crossings on each side.

## Other rules
**Reading**
- A WAV file whose header counts no samples is refused if anything follows that header. Otherwise the header's count is believed, and what follows those samples is ignored with no warning.
- A take that's both too long and cut short is said to be cut short.

**Packing**
- Some of the budget is left over when no further tone can be found that helps. Such a sound may still be said to NEED MORE BYTES, since a larger budget can also hold a longer attack.
- The search's limit of work is a count and not a time, so the same recording always gives the same sound.
- Playback clips at full scale, while a tone is judged before clipping. So on an overloaded take, a few kept tones may not improve what's played.
- In the rule for finding hits, both ends of the stretch from 55 ms to 5 ms before a sample count, and before the take there's silence.

**Saving**
- A sound replaces any earlier one of its name, even a piece's glass-001.clink that was made from glass-001.wav. If another kind of file has the name, only that sound fails.
- If two takes of a batch would give a sound the same name, ignoring case, nothing is packed. Names are compared before any take is read, so a refused take's name still clashes. With `--split`, glass.wav and glass-001.wav don't clash.
- A batch isn't packed in the order given, though it's reported in that order. Sounds are saved up to eight at a time on each core, so a run that's stopped may have any of them saved, each whole.
- A recording that can't be read, or a sound that can't be saved, for lack of open files is tried again alone, after the rest of the batch. It only fails if there are still too few.

**Pruning**
- A leftover's number may be of any length.
- A folder, a pipe or a device with a leftover's name stays, with no message. A symbolic link is removed, and not what it leads to.
- Nothing is removed until the report has been printed, and each file is listed as soon as it's gone. If its line can't be printed, it's named on standard error, and no more are removed. A run that's killed may leave one file unlisted.
- If the folder can't be listed, or synced after the removals, the reason is on standard error and the exit code is 1.

**Playing**
- `play` won't print a WAV file to a terminal that `--out` doesn't name.
- `--out` is standard output if it's /dev/stdout, /dev/fd/1 or /proc/self/fd/1, and then `play` writes wherever the shell has sent that. By any other name, a file that isn't empty needs `--replace`.
