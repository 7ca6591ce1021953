# Notes

## Open questions
- What is a run, or a stretch between two gaps, in which no activity lasts for the minimum phase length? It can't be a phase, and it has to be covered. It's shown as a gap, "too brief to label", with advice to try a shorter minimum.
- May extra cores be credited with a short parallel burst inside a single-threaded phase, or with a short single-threaded pause inside a parallel phase? Neither is credited.

## Rules that must always hold
1. Phases and sampling gaps cover the whole run, and never overlap.
2. A change shorter than the minimum phase length never becomes its own phase.
3. Extra cores are never credited with shortening single-threaded work or unexplained waiting.
4. Time that wasn't sampled is never labeled, and no hardware is credited with it.
5. Work is counted once, however the solver's processes come and go.
6. Watching never costs me the run: the solver goes on whatever happens to this tool.
7. An earlier recording is never overwritten, and one that was cut short can still be read.
