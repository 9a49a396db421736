# Notes

## Open questions
- **Is each recording one hit?** The spec doesn't say. It's taken to be, so a take with several taps or a bounce has to be cut up first.
- **Does retuning change the length?** The spec promises the original length only at the original tuning, so a retuned sound acts like tape: an octave up is half as long.
- **What's "too noisy"?** The spec gives no measure. Here it's a sound whose stored form misses more than 5% of its energy, when one more tone wouldn't help much.

## Rules that must always hold
1. A tone is kept only if, rounded as it's stored, it brings the sound closer to my recording.
2. Every stored tone fades, so nothing rings forever.
3. A sound's file is never larger than the budget that I gave.
4. At its original tuning, a sound plays for exactly as many samples as I recorded.
5. The attack is my real recording, with finer steps for quiet values.
6. A sound that's too noisy for the method is flagged.
7. A bad file is refused with a reason, and neither crashes the batch nor costs me another sound.
