# Notes

## Open questions about the spec
None.

## Rules that must always hold
1. **Counts.** Each of my tissues gets exactly one value for each readout, in order.
2. **Values.** Each value is within 1e-9 of a plain simulation's, as a share of its tissue's density. With gradients, it's the mean over each spot's whole voxel, however long the sequence, so dephased signal comes back only when my gradients and pulses bring it back.
3. **Reuse.** Work may be reused, so long as rule 2 holds and a suggestion's contrast comes from playing it, never from an estimate. Reuse moves a value by at most 1e-10 of its tissue's density, so only its last digits can depend on the other tissues, on `steady_tolerance`, and on whether I use a repeat or write its events out. It moves a search's contrast about as little as rounding does.
4. **Overlaps.** A sequence with overlapping events is rejected, even if they're in different repetitions. One whose events follow each other is accepted, unless its twist is over 1,000,000.
5. **Limits.** Suggested timings are ones that I allowed, and never exceed my limit on scan length or on total pulse energy. Both count every run of the scan. Each combination is counted once in the tally.
6. **Ties.** No other allowed timings within my limits give more averaged contrast than the suggestion, by over 1e-9 of the larger density. Of those that come that close to the one best contrast, the shortest scan wins, then the one with less energy, counting every run, and then the first listed. So small steps don't chain into a wider tie, and the answer doesn't depend on the number of cores or the order in which timings are tried. Timings that differ only after the readout have exactly the same contrast in one run, even if their gradients differ, though they may get different averages.
7. **Notes.** A steady state is noted at the first repetition that reaches it, and never while the tissue is still drifting toward it. A spot's distance from it is the root mean square of its magnets' distances, and an inner repeat's note is for its slowest run. There's no "can't tell", so past README.md's limits on the tolerance and on turns, a note may be early, late or none, with no warning. But if no pulse plays before or during any of a repeat's runs, its note is 0, whatever the tissue, the tolerance and the turns. A pulse of 0° counts as a pulse.

## Other rules that a user would notice
- Events listed out of time order are rejected, not sorted, so a search can't swap two of them and suggest a different experiment.
- Every event lasts at least 1 µs, and a repeat runs at least once.
- A repeat takes up all of its periods, so another event can't be slipped into a gap inside it, and the idle end of its last period counts toward the scan's length.
- Too much twist is rejected by the first event, repeat or sequence that has it. A readout whose turns are both odd and too many is rejected as odd.
- Magnets start at rest, along z. A positive offset turns them clockwise, so the signal's phase falls.
- A pulse tips off-resonance magnets as far as any others, so it can't select a slice or suppress fat.
- Energy is that of the flips as written. A spot's pulse scale doesn't change it. A scan's is its averages times one run's, as a float, and may equal the limit.
- A float that describes a pulse, a tissue or a spot is refused beyond ±1e100, so that no result is infinite or NaN.
- With `:strongest`, a settled repeat's later repetitions all have exactly the same contrasts, so none of them has the goal's readout.
- A search may call its builder more than once with the same timings, and in any order. So it may try other timings before it fails on a bad angle.
- With no tissues, a simulation returns at once, however many readouts the sequence has.
- A small search of a long scan takes at most twice as long as simulating every choice. A fingerprint's repeat takes at most ten times as long as its listed events, or twice with an infinite tolerance. Echoes in an inner repeat take at most twice as long as written out, or a second if that's more. README.md names the shapes that miss these.
