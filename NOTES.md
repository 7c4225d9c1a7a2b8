# Notes

## Open questions about the spec
- **Does "through every event in order" forbid reusing work?** It's taken to mean that a value comes from a lane that carries a magnet through the events, and never from interpolation or a formula for the signal. Work with a known result is reused: a settled repeat plays one repetition for the rest, and in a dictionary one lane stands for two mirror-image spots. Steady-state notes, and the estimates by which a search rules timings out, apply a whole repetition's effect at once. A suggestion is always played in full.
- **How much of a pulse is modeled?** It takes time and energy as a rectangular pulse does, but tips the magnets all at once, at its middle (the hard-pulse model). So it tips off-resonance magnets as far as any others, and can't select a slice or suppress fat.
- **May events be listed out of time order?** No. If they were sorted, a search could move a refocusing pulse ahead of its excitation, and suggest a different experiment from the one described.
- **What is contrast?** The difference between two tissues' signal magnitudes at one readout, which is the last unless the caller chooses another. Noise isn't modeled.
- **What is a steady state?** The state that endless repetition would lead to. A tissue has reached it when all of its magnets are within the caller's tolerance of it. A small change from one repetition to the next isn't enough.
- **May a made-up tissue's T2 be more than twice its T1?** It may, though no real tissue's is. Its magnets can then grow past their size at rest, so its signal can exceed its density, and rounding grows with it. The alternative is to refuse such a tissue, which would also catch most swaps of T1 and T2.
- **Should nearly equal contrasts tie?** They don't. If timings differ before the readout and have the same contrast in theory, rounding picks one, which may be the longer scan. The alternative is a tolerance within which the shortest scan wins.
- **What if `steady_tolerance` is finer than rounding allows?** README.md gives that limit, which a nearly endless T1 or T2 reaches even at the default tolerance. The note may then be early, late or none, with no warning. The alternative is a third answer, "can't tell".

## Rules that must always hold
1. Each of my tissues gets exactly one value for each readout, in order.
2. Each value matches a plain simulation within tolerance, whichever tissues are simulated beside it.
3. A sequence with overlapping events is rejected, even if they're in different repetitions. One whose events follow each other is accepted.
4. Suggested timings never exceed my limit on scan length or on total pulse energy.
5. Suggested timings are ones that I allowed, and no others that I allowed give more contrast within my limits. Each combination is counted once in the tally.
6. A steady state is noted at the first repetition that reaches it, and never while the tissue is still drifting toward it.

## Other rules that a user would notice
- Every event lasts at least 1 µs, and a repeat runs at least once.
- A repeat takes up all of its periods, so another event can't be slipped into a gap inside it, and the idle end of its last period counts toward the scan's length.
- Magnets start at rest, along z. A positive offset turns them clockwise, so the signal's phase falls.
- Energy is that of the flips as written. A spot's pulse scale doesn't change it.
- A float that describes a pulse, a tissue or a spot is refused beyond ±1e100, so that no result is infinite or NaN.
- Reusing work may move a value by up to 1e-10 of its tissue's density, so its last digits can depend on the other tissues and on `steady_tolerance`.
- An inner repeat runs several times, and its steady-state note is for the slowest run.
- If timings tie on contrast, the shorter scan wins, then the one with less energy, and then the first listed. Timings that differ only after the readout tie exactly.
- A search may call its builder more than once with the same timings, and in any order.
- A search fails if its builder makes a pulse with a bad angle, though it may try the other timings first. It passes over any other invalid sequence.
