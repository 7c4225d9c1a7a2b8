# Notes

## Open questions about the spec
None.

## Rules that must always hold
1. Each of my tissues gets exactly one value for each readout, in order.
2. Each value matches a plain simulation within tolerance, whichever tissues are simulated beside it, and whether I use a repeat or write its events out. With gradients, it's the mean over each spot's whole voxel, however long the sequence, so dephased signal comes back only when my gradients and pulses bring it back.
3. A sequence with overlapping events is rejected, even if they're in different repetitions. One whose events follow each other is accepted, unless its twist is over 1,000,000.
4. Suggested timings never exceed my limit on scan length or on total pulse energy. Both count every run of the scan.
5. Suggested timings are ones that I allowed, and no others that I allowed give more averaged contrast within my limits, by over 1e-9 of the larger density, with gradients or without. Each combination is counted once in the tally.
6. Of the timings that come that close to the best, none makes a shorter scan than the suggestion, or one as short with less energy, counting every run.
7. A steady state is noted at the first repetition that reaches it, and never while the tissue is still drifting toward it. A spot's distance from it is the root mean square of its magnets' distances, across the voxel.
8. If no pulse plays before or during any of a repeat's runs, its note is 0, whatever the tissue and the tolerance.

## Other rules that a user would notice
- Events listed out of time order are rejected, not sorted, so a search can't swap two of them and suggest a different experiment.
- Every event lasts at least 1 µs, and a repeat runs at least once.
- A repeat takes up all of its periods, so another event can't be slipped into a gap inside it, and the idle end of its last period counts toward the scan's length.
- A twist of over 1,000,000 is rejected by the first event, repeat or sequence that has it. A readout whose turns are both odd and too many is rejected as odd.
- Magnets start at rest, along z. A positive offset turns them clockwise, so the signal's phase falls.
- A pulse tips off-resonance magnets as far as any others, so it can't select a slice or suppress fat.
- Energy is that of the flips as written. A spot's pulse scale doesn't change it. A scan's is its averages times one run's, as a float, and may equal the limit.
- A float that describes a pulse, a tissue or a spot is refused beyond ±1e100, so that no result is infinite or NaN.
- A tissue's T2 may be more than twice its T1, since tissues are made up. Its signal can then exceed its density.
- Work may be reused, so long as values stay within 1e-9 of a plain simulation's and a suggestion's contrast comes from playing it, never from an estimate. Reuse itself moves a value by up to 1e-10 of its tissue's density, so its last digits can depend on the other tissues, on `steady_tolerance` and on whether I use a repeat. In a search, it moves a contrast about as little as rounding does.
- A steady-state note has no "can't tell". If `steady_tolerance` is finer than the limit in README.md, or a repeat has more turns than the limit there, the note may be early, late or none, with no warning. Rule 8 holds even then, though a pulse of 0° counts as a pulse.
- An inner repeat runs several times, and its steady-state note is for the slowest run.
- A tie is measured from the one best averaged contrast, so small steps don't chain into a wider one. Of tied timings with the same length and energy, the first listed wins. The answer doesn't depend on the number of cores, or on the order in which timings are tried.
- The tie is only between timings. With `:strongest`, a sequence's readouts are compared exactly, and the first of those with the most contrast is the goal's. Once a repeat has settled, its later repetitions all have the same contrasts, so none of them is the first.
- Timings that differ only after the readout have exactly the same contrast in one run, even if they differ in their gradients. They may get different averages.
- A search may call its builder more than once with the same timings, and in any order.
- A search fails if its builder makes a pulse with a bad angle, though it may try the other timings first. It passes over any other invalid sequence, including one with too much twist or an odd readout.
- With no tissues, a simulation returns at once, however many readouts the sequence has.
- A small search of a long scan takes at most twice as long as simulating every choice. A fingerprint's repeat takes at most ten times as long as its listed events, or twice with an infinite tolerance. Echoes in an inner repeat take at most twice as long as written out, or a second if that's more. README.md names the shapes that miss these.
