# Notes

## Rules that must always hold
1. Running forward and then backward by the same number of steps restores every bit, and so does the other order. It doesn't matter where the run began, or whether it met the program's end or a mismatched branch.
2. An instruction that would destroy information is refused before anything runs, even if no run would reach it or give it a value that loses a bit. One that wouldn't is accepted.
3. A step forward over `muli` leaves the low 32 bits of the exact product in its register, and changes no other cell.
4. A run that ends with declared scratch that isn't zero, or at a jump that its partner doesn't cancel, is never called clean. Each such cell or jump is named.
5. A run prints its whole state. All of its output, with any trace, is accepted as a `--state` and read back exactly, so another run can carry on from it in either direction. Adding comment lines or blank lines to it changes no answer.
6. Every input in an accepted state takes effect, whichever line it's on, unless the command line overrides it.
7. No history is kept, so a longer run or trace takes no more memory. Nor do more comment lines or blank lines in a state, wherever they stand, from a file or a pipe.
8. Watching never changes a run, and costs nothing in one that isn't watched. Apart from the trace and the stop lines, the output and exit code are those of the plain run with `--steps` set to the count reported.
9. No stop is missed or invented, and no change is missing from a trace.
10. A refused run prints nothing on standard output, not even a trace.
11. A source's refusal names the first line that has a mistake.

## Other rules
### States
- A state shows the cells that aren't 0, and the registers that the program uses.
- A `--state` that gives a name twice is refused even if the command line overrides that name. The message has the second input as it's written, and the name as a run would print it.
- A state's missing newline is reported ahead of a bad input, a repeated name or a missing `pc`, since a cut can cause any of those. Half an input, such as `r1`, counts as an input there.
- A state has to be UTF-8, even in its comments, and a byte-order mark is only skipped at its very start.
- A state is refused if `pc` is outside the program (unless it's in a jump with one end inside), or if `idle` isn't 0 where the machine could have moved.

### Runs
- Scratch may start out nonzero, so that a run that wasn't clean can be undone.
- A paused run doesn't list its scratch, and says "not finished". If the program has a branch without a partner, it says "not clean" and exits with 1.
- A program with a branch that has no partner still runs. It's only stuck if that branch is taken.
- A branch by a distance of 0 is its own partner, and does nothing.
- A stretch of idle steps is one line of a trace even if `idle` passes through 0 in it.

### Programs and sources
- Only a program's first refused instruction, or a source's first mistake, is reported.
- A line with several labels is told that it takes one, whatever else is wrong with it. A branch isn't blamed for pointing to one of those, or to a label that's badly written.

### The command line
- Only a lowercase `.asm` marks a source.
- A break's address is written as a value of `pc` is, so it may be in hex. A label after the last instruction names no instruction, so it's refused.
- A watched block is written as in `scratch`, with its lower end first.
- `--steps` takes commas only exactly as a report prints them, so `+1,504` and `01,504` are refused.
