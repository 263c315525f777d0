# Notes

## Open questions about the spec
None.

## Rules that must always hold
1. Running forward and then backward by the same number of steps restores every bit, and so does the other order. It doesn't matter where the run began, or whether it met the program's end or a mismatched branch.
2. An instruction that would destroy information is refused, before anything runs. One that wouldn't is accepted.
3. A run is called clean only if all its declared scratch is zero at the end, and each scratch cell that isn't zero is named.
4. A jump that its partner doesn't cancel is always reported, and that run is never called clean.
5. A longer run takes no more memory, because no history is kept. Nor does a longer trace.
6. The state that a run prints is the whole state, so another run can carry on from it in either direction.
7. Watching never changes a run. Apart from the trace and the stop lines, the output and exit code are those of the plain run with `--steps` set to the count reported, and the whole output works as a `--state`.
8. No stop is missed or invented, and no change is missing from a trace.
9. A refused run prints nothing on standard output, not even a trace.
10. A run without `--trace`, `--break` or `--watch` isn't slowed by them.
11. A step forward over `muli` leaves the low 32 bits of the exact product in its register, and changes no other cell.
12. A program without `muli` assembles to the same bytes, gives the same output and runs as fast as it did before `muli` was added.
13. Every input in an accepted state takes effect, whichever line it's on, unless the command line overrides it.
14. The whole output of a run is accepted as a state, and read back exactly. Adding comment lines or blank lines to it changes no answer, and more of them take no more memory, wherever they stand, from a file or a pipe.
15. A source's refusal names the first line that has a mistake.

## Other rules
- A state shows the cells that aren't 0, and the registers that the program uses.
- A `--state` has to have a `pc`, so that the empty output of a refused run isn't taken for a state.
- A `--state` that gives a name twice is refused even if the command line overrides that name. The message has the second input as it's written, and the name as a run would print it.
- A state's missing newline is reported ahead of a bad input, a repeated name or a missing `pc`, since a cut can cause any of those. Half an input, such as `r1`, counts as an input there.
- A state has to be UTF-8, even in its comments, and a byte-order mark is only skipped at its very start.
- A state is refused if `pc` is outside the program (unless it's in a jump with one end inside), or if `idle` isn't 0 where the machine could have moved.
- Scratch may start out nonzero, so that a run that wasn't clean can be undone.
- A paused run doesn't list its scratch, and says "not finished". If the program has a branch without a partner, it says "not clean" and exits with 1.
- A program with a branch that has no partner still runs. It's only stuck if that branch is taken.
- A branch by a distance of 0 is its own partner, and does nothing.
- Without `--steps`, a run never idles, and pauses after 2^63 - 1 steps unless a stop comes first.
- Only a program's first refused instruction, or a source's first mistake, is reported.
- A line with several labels is told that it takes one, whatever else is wrong with it. A branch isn't blamed for pointing to one of those, or to a label that's badly written.
- A `muli` by an even constant, 0 included, is refused even if no run would reach it, or its register would be too small to lose a bit.
- Only a lowercase `.asm` marks a source.
- A stretch of idle steps is one line of a trace even if `idle` passes through 0 in it.
- A break's address is written as a value of `pc` is, so it may be in hex. A label after the last instruction names no instruction, so it's refused.
- A watched block is written as in `scratch`, with its lower end first.
- `--steps` takes commas only exactly as a report prints them, so `+1,504` and `01,504` are refused.
