# Reviews

## 2027-01-07, at 96910a8
**No bug found.**

### What was tried
- 63,000 random programs against an assembler and an emulator that were written for this review. Each ran five times, each run from the last one's output, mixing directions, sources and bytes, `--steps`, `--trace`, `--break` and `--watch`. They had every opcode, mismatched pairs, jumps out of the program, numbers in every form, labels such as `r1` and `scratch`, code inside comments, CR LF and byte-order marks. All the bytes, output and exit codes agreed.
- The ends of each range, repeated options, text that isn't UTF-8, links, named pipes, a state that arrives slowly, the tool piped into itself, and full or closed output.
- Two million labels, a million unpaired branches, and all 65,536 words as inputs and as uncleared scratch. Each took under a second.
- Four loops without `muli`, on releases from before and after it was added, in both directions, plain and watched. The new one took 0.90 to 1.09 times as long. A billion steps took 1 to 2 seconds, and a long run or trace took under 1 MB.

### For the owner to decide
README.md's Limits name the first four, and they've been settled as built. They're here because each can pass for a good run, with exit code 0. The first three also say `# clean`.
1. **A state that has lost its first lines, or is another program's.** `ebb forward examples/random.asm r1=7 r2=3 | tail -n +2 | ebb backward examples/random.asm --state -` gives the seed as 1869465083, and not 7. Undoing the whole state with a copy whose multiplier is 69069 gives 1201669767.
2. **A program that's cut between two instructions.** The first 20 bytes of the assembled fibonacci.asm, with `r1=10`, run for one step and compute no r2.
3. **Lines that end in CR alone.** fibonacci.asm, saved that way, runs for 0 steps. Limits only mentions sources, but a state is read the same way: `pc=0\n# note\rr1=5\n` loses r1.
4. **A paused run exits with 0.** It says `# not finished`, but `ebb forward examples/fibonacci.asm r1=10 --steps 3 && echo ok` prints ok.
5. **`muli` refuses an even constant,** which is NOTES.md's open question. The refusal gives the line and the reason, and SPEC.md calls for it.

These aren't named anywhere. They aren't counted as bugs, since each needs a file that ebb didn't write.

6. **A trace is held in memory if another line comes first.** A saved trace of 189 MB reads back in a few MB or less, but with `# my run` added at its top it takes 240 MB. The answer isn't affected.
7. **A hand-written state that's cut short is seldom caught.** `pc=1` with no newline is refused. But `r1=5 pc=1` is accepted, and so is `pc=1` after a byte-order mark.
8. **A second label on one line is blamed on the branch to it.** With `bz r1, end` on line 1 and `foo: end: bz r1, -2` on line 3, the message is that line 1's `end` isn't defined.

### What's called proved
Each of these slips was made in a copy, and `stet prove` still passed. The program has none of them, and README.md now says that these jobs are only tested.
- Dropping the memory lines at the top of a `--state` that has no trace, or refusing any state of over 1,000 bytes.
- Leaving the idle steps out of a trace.
- Exiting with 1, and not 3, when the report of a run that isn't clean couldn't be written.

## 2027-01-07, a second review, at 45f200a
**No bug found.** This one looked where the first didn't.

### What was tried
- **Mistakes in sources.** 60,000 sources with up to three typos each, against a grammar that was written for this review. 53,985 were refused with the right line, and the rest gave the right bytes. Also Unicode spaces, UTF-16, and other assemblers' comments.
- **States that no run printed.** 20,000 were given by hand, in mid-jump, with jumps of 2^31, and with `idle` and `--steps` at their limits. The 10,087 runs that were accepted all came back exactly, and the rest printed nothing on standard output.
- **Known answers.** 427 inputs to the Fibonacci, generator, cipher and totals examples, each run both ways against separate arithmetic. They included all 65,536 words, and 2^32 - 1 passes, which took 22 to 26 seconds for 21 billion steps.
- **Reading a state.** Two traced outputs cut at every byte, with LF and with CR LF, and traces of each length up to 3,999 steps. Also a file that was renamed over, overwritten or deleted while it was being read. Each gave the right answer or was refused.
- **The surroundings.** A terminal, sockets, non-blocking pipes, a small stack, a limit on file size, and runs that were suspended or killed. A killed run's output was never accepted as a state by itself.
- **The command line.** About 100 odd spellings of options, numbers and file names. Tens of thousands of breaks or watches took under a second.

### For the owner to decide
These add to the list above. Each run here says `# clean` and exits with 0, though the user wouldn't want its answer.

9. **An `if` whose body changes its own condition can run twice, with no mismatched pair reported.** With `r1=1`, this leaves r1 at 4294967295, where a student would expect 0 or a mismatch:

       if:    bz r1, endif
              subi r1, 1
       endif: bz r1, if

   It isn't counted as a bug, since README.md says that a run goes round again if the lower branch is taken, and the run is undone exactly. But it's a likely first mistake, and README.md doesn't warn that it can pass as clean.
10. **A whole state followed by part of another is blended.** This gives the seed as 18026106, which is neither 7 nor 8:

        { ebb forward examples/random.asm r1=7 r2=3
          ebb forward examples/random.asm r1=8 r2=5 | head -n 1
        } | ebb backward examples/random.asm --state -

    It also happens when a second run is appended with `>>` and runs out of room, though that run exits with 3. NOTES.md asks for exactly one `pc` so that "two runs' states aren't blended", and this gets past that rule. It isn't counted as a bug, since a hand-written state may have cells after its `pc`, and nobody can be relying on appending: a whole second state is refused.
11. **A finished state doesn't start the program again.** `ebb forward examples/random.asm r1=7 r2=3 | ebb forward examples/random.asm --state - r2=5` looks like five more draws, but makes none, since `pc` is still at the end. The report does say `ran 0 steps`. Adding `pc=0` is what's needed, and README.md doesn't show that.
