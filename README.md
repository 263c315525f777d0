# ebb

ebb is an emulator for a processor that can run backward. It's for students of reversible computing, who need somewhere to try programs that never erase information. Every instruction has an inverse, so a run can get back to where it started without keeping any history.

## Try it
Build it with `stet release -o out/ebb`, put out/ on your PATH, and run these commands from the top of the project. Here is a whole program:

    $ cat examples/multiply.asm
    # Adds r1 times r2 to r3, for r2 of 1 or more.
            scratch r4              # counts the passes, and has to end at 0

    loop:   bnz r4, repeat          # taken on every pass but the first
            add r3, r1
            addi r4, 1
    repeat: bne r4, r2, loop        # taken on every pass but the last

            sub r4, r2              # r4 can't be erased, but it's known to equal r2

Run it forward to multiply 6 by 7. Any register that you don't set starts at 0.

    $ ebb forward examples/multiply.asm r1=6 r2=7 > product
    $ cat product
    r1=6
    r2=7
    r3=42
    r4=0
    pc=5 jump=0 idle=0
    # ran 29 steps forward, and reached the end
    # clean

What a run prints is the processor's whole state, including `pc`, the address of the next instruction. So another run can start from it and undo it:

    $ ebb backward examples/multiply.asm --state product
    r1=6
    r2=7
    r3=0
    r4=0
    pc=0 jump=0 idle=0
    # ran 29 steps backward, and reached the start
    # clean

Both runs are **clean**, which means that they finished and kept two rules:
- **Scratch has to end at 0.** Scratch is the storage that a program declares it will only borrow, as this one does r4. No instruction can erase a value, so the program has to work it back to 0.
- **Each branch pair has to match.** A branch pair is two branches that point at each other, such as `loop` and `repeat`. When one jumps, the one that it lands on has to be taken too, which cancels the jump. That's how a backward run can tell where the forward one came from. If it isn't taken, or doesn't point back, the pair is mismatched.

### Run it again, or only partway
A finished state has its `pc` at the end, so a run forward from it executes nothing. Add `pc=0` to run the program again:

    $ ebb forward examples/multiply.asm --state product pc=0
    r1=6
    r2=7
    r3=84
    r4=0
    pc=5 jump=0 idle=0
    # ran 29 steps forward, and reached the end
    # clean

You can also assemble a source into a program's bytes, and take any number of steps in either direction:

    $ ebb assemble examples/fibonacci.asm > fibonacci.ebb
    $ ebb forward fibonacci.ebb r1=10 --steps 30 | ebb backward fibonacci.ebb --state - --steps 30
    r1=10
    r2=0
    r3=0
    r4=0
    pc=0 jump=0 idle=0
    # ran 30 steps backward, and reached the start
    # clean

### A run that isn't clean
[examples/sort.asm](examples/sort.asm) sorts two registers. It has to keep a record of their old order in its scratch, r3, and trusts that to start at 0. If it doesn't, the run can break both rules:

    $ ebb assemble examples/sort.asm > sort.ebb
    $ ebb forward sort.ebb r1=3 r2=5 r3=1
    r1=3
    r2=5
    r3=1
    pc=3 jump=3 idle=0
    # ran 1 step forward, and got stuck
    # mismatched pair: 0 (bge r2, r1, +3) jumped to 3 (bz r3, -3), which didn't cancel the jump
    # scratch not cleared: r3=1
    # not clean

examples/ also has running totals in memory, a cipher that decrypts when it's run backward, and a random number generator that runs back to its seed.

## Find what dirtied a scratch cell
A cell is a register or a word of memory. If you run a source, and not its bytes, you're told each instruction's line. This run leaves something in r3, so save it:

    $ ebb forward examples/sort.asm r1=5 r2=3 > dirty
    $ tail -n 2 dirty
    # scratch not cleared: r3=1
    # not clean

Now run back from there, and watch that cell. The run stops as soon as it has undone the last change to it:

    $ ebb backward examples/sort.asm --state dirty --watch r3
    r1=3
    r2=5
    r3=0
    pc=2 jump=0 idle=0
    # ran 2 steps backward, and paused
    # watched r3=1->0 at 2 (line 7: xori r3, 1)
    # not finished

So line 7 dirtied it. If the cell still isn't 0, give that output to the same command as its `--state`, to go back to the change before. To see how the run got there, trace it:

    $ ebb forward examples/sort.asm r1=5 r2=3 --trace --break endif
    # step 1: 0 (line 5: bge r2, r1, +3)
    # step 2: 1 (line 6: swap r1, r2) r1=5->3 r2=3->5
    # step 3: 2 (line 7: xori r3, 1) r3=0->1
    r1=3
    r2=5
    r3=1
    pc=3 jump=0 idle=0
    # ran 3 steps forward, and paused
    # break at 3 (line 8: bz r3, -3)
    # not finished

## The command
    ebb forward  PROGRAM [NAME=VALUE...] [--steps N] [--state FILE] [--trace] [--break PLACE]... [--watch CELL]...
    ebb backward PROGRAM [NAME=VALUE...] [--steps N] [--state FILE] [--trace] [--break PLACE]... [--watch CELL]...
    ebb assemble SOURCE > PROGRAM

PROGRAM is a program's bytes, or a source if its name ends in `.asm`. `forward` begins at the start of the program and `backward` at its end, with everything at 0. `--state` and the inputs change that. An input is `r1=5`, `m100=0xff`, `r2=-1`, or one of `pc`, `jump` and `idle`. Inputs on the command line override the state, and there the last of two with one name wins.

To write a state by hand, put inputs in a file, give `pc`, and end with a newline. If the last line has an input and no newline, the state is refused, since it may have been cut short. A last line that's blank, or only a comment, needs none. A state that gives any name twice is refused, even with the same value. Two spellings of one cell, such as `m16` and `m0x10`, are one name, and comments don't count.

A run goes as far as it can, or takes exactly `--steps` steps, up to 2^63 - 1. You can paste that count from a report, as in `--steps 1,504`. A run is **clean** if it reached the end (or, going backward, the start), all declared scratch is 0, and no branch pair is mismatched. The exit code is 0 if it's clean or merely paused, 1 if it's not clean, 2 if the program or an input was refused, and 3 if output was lost.

It takes 2 to 3 seconds for a billion steps, in under 1 MB for a small program.

### Watching a run
- **`--trace`** prints a line for each step as the run goes, with what it changed: registers in number order, then memory, then `jump`. A backward step says `undo`, and shows the instruction as it's written. An unbroken stretch of idle steps gets one line, such as `# steps 5..1000: idle=0->996`.
- **`--break PLACE`** stops after the first step that leaves `pc` there, even in the middle of a jump. That's just before the instruction going forward, and just after undoing it going backward. PLACE is an instruction's address, or its label in a source.
- **`--watch CELL`** stops after the first step that changes the value of a register, a word of memory or any word of a block such as `m0..m9`.

You can repeat and combine them. The first stop ends the run, even if `--steps` asked for more, and the report lists each stop that the last step met: the break, and then the cells. A run never stops before its first step, or at an idle one, so repeating a command on its output goes on to the next stop.

Apart from those lines, the output and exit code are those of a plain run of as many steps, and all of the output works as a `--state`. A longer trace takes no more memory, to print or to read back. Nor do more comment lines or blank lines in a state, wherever they stand. Looking for stops takes about 10 seconds for a billion steps, and a trace prints several million lines a second.

## The processor
There are 16 registers, `r0` to `r15`, and 65,536 words of memory, `m0` to `m65535`. All hold 32 bits. Arithmetic wraps, comparisons are unsigned, and an address is the low 16 bits of a register.

| Instruction | Opcodes, in hex | What it does |
|-|-|-|
| `add`, `sub`, `xor` `a, b` | 01, 02, 03 | `a += b`, `a -= b`, `a ^= b` |
| `rol`, `ror` `a, b` | 04, 05 | rotates a left or right by b |
| `swap a, b` | 06 | swaps two registers |
| `exch a, [b]` | 07 | swaps a with the word of memory at b |
| `addi`, `subi`, `xori`, `roli`, `rori` `a, 5` | 11 to 15 | the first five, with a constant for b |
| `muli a, 5` | 16 | `a *= 5`, for an odd constant |
| `bra label` | 20 | always branches |
| `bz`, `bnz` `a, label` | 21, 22 | branches if a is 0, or isn't |
| `beq`, `bne`, `blt`, `bge` `a, b, label` | 23 to 26 | branches if `a == b`, `a != b`, `a < b`, `a >= b` |

`add`, `sub`, `xor`, `rol`, `ror` and `exch` would destroy information if a and b were the same register, so a program that has one of those is refused. So is one with a `muli` by an even constant, including 0, which would lose a's top bit. Any odd constant can be undone, and `muli r1, -1` negates r1.

**Branches come in pairs.** After each step, `pc` moves on by the `jump` register, or by 1 if that's 0. A branch that's taken adds its distance to `jump`. So it has to land on a branch that points back and is also taken, which returns `jump` to 0. If it doesn't, the pair is mismatched, and the run is stuck there. The same pair makes an `if` or a loop: if a run falls into the lower branch and that's taken, it goes round again.

**Idling.** Steps that are taken at an end of the program, or while stuck, only count up or down in `idle`. That's how any number of steps can be undone by the same number.

In assembly language, `#` begins a comment and `name:` is a label. A line takes one label. `scratch r3, r4, m100..m115` declares scratch registers, and at most one block of scratch memory. The bytes of a program are described at the top of [src/programs.stet](src/programs.stet).

## Limits
- **A run can't go past a jump that isn't cancelled.** It's stuck there, with the jump still in the register, so you can look at the state and run back from it.
- **Steps past an end aren't dropped.** They're counted in `idle`, and a run the other way spends them before it undoes anything.
- **Zeroed scratch isn't enough to be clean.** The run also has to finish, and every branch needs a partner, even one that's never taken.
- **An `if` whose body changes its own condition can go round again and still be clean,** since the same pair is also a proper loop. With `r1=1`, this runs its body twice and leaves r1 at 4294967295, with no mismatched pair:

      if:    bz r1, endif
             subi r1, 1
      endif: bz r1, if

  For the pair to be an `if`, the lower branch has to test whether the body was skipped: its condition must be true whenever the upper branch was taken, and false whenever the body has just run. The same test only does that if the body doesn't change its answer. Here, copy r1 first with `xor r2, r1`, where r2 is 0, and have both branches test r2.
- **Only one block of memory can be scratch,** besides any of the registers.
- **A paused run exits with 0,** as a clean one does. A script that may pause a run has to look for the line `# clean`.
- **A program's bytes don't give their length.** A file that's cut short between two instructions runs as a shorter program, and can be called clean.
- **A state isn't tied to its program,** so you can mend a program and carry on. But another program's state is accepted too if its `pc` fits, and so is one that has lost lines above its `pc`, whose cells are then 0.
- **A stray piece that repeats no name is taken as part of a state.** If a line such as `m5=9` is appended to a state that has no m5, that can't be told from a hand-written state, and the run can be called clean.
- **Only LF and CR LF end a line.** CR alone doesn't end one in a source, or in a state either. In a file that uses CR alone, the first comment swallows all the rest without a warning.

## What's proved
ebb is written in Stet, whose compiler proves the rules below for every program and input. `stet prove` checks them.

**Undoing a run**
- Every instruction's inverse restores all the registers and memory.
- From any state that the command accepts, N steps in one direction and then N in the other restore every bit. The one run that's refused is one that would take `idle` past 2^63 - 1, and the way back never is.
- That holds across two commands too. The state that a run prints is accepted and read back exactly, so going the other way for as many steps ends where the first run began.

**Running**
- Each instruction computes what the table says, and each branch is taken when it says. For `muli`, that's the low 32 bits of the exact product, with no other cell changed.
- A run starts from the state and inputs that it's given, if their numbers are in plain decimal and no register or word is given a negative one.
- Unless it meets a stop, it takes exactly `--steps` steps. Without that option, it adds no idle steps, and it only pauses at a stop or after 2^63 - 1 steps.
- Taking steps allocates no memory in a run that isn't watched, and the shortcuts that it takes for speed end in the same state as single steps would.

**Reading a state**
- If a state's text is accepted, reading it leaves each name with the value that its input gives, whichever line that's on. That covers inputs in plain decimal, except one that gives a cell a negative value.
- The text is refused for a missing newline exactly if its last line has an input and no newline.

**Watching**
- A watched run has the final state, exit code and report of the plain run with as many steps, apart from the lines for its stops.
- No step before the last met a stop, and the report's stops are just the ones that the last step met. Idle steps meet none.
- Every step is handed to the trace once and in order, with exactly the changes that it made to any cell or to `jump`. Printing them, with none left out, is only tested.

**The report**
- A run's report is its final state and the `#` lines after it. It has the line `# clean` exactly if the run reached the end (or, going backward, the start), all its declared scratch is 0, and every branch's target points back.
- It has a line for the uncancelled jump that a run is stuck at, for every branch without a partner, and, unless the run is paused, for every uncleared scratch cell.
- If it has any of those, it says `# not clean` and the exit code is 1. Otherwise the exit code is 0. A run that's refused exits with 2 or 3. The exit code for lost output, as on a full disk, is only tested.
- A run prints that report last on standard output, and without `--trace` it prints nothing else. A run that's refused prints nothing there.

**Programs**
- A program's bytes are accepted exactly if they're well formed, with the table's opcodes, and have none of the instructions that are refused above. Its instructions and scratch are then just the ones in its file.
- Each instruction that's refused for destroying information really does take two different states to the same one.
- No program or input can crash the tool, short of running out of memory.

### Where the proofs stop
They begin at the parsed options, the program and the text of the state. So the rules above rely on two jobs that are only tested: assembling a source into the instructions and scratch that you wrote, and getting a state's text from its file or pipe, with only comment lines and blank lines dropped.

They end at the bytes that are handed to standard output and the code that `main` returns. If a pipe's reader goes away, as with `| head`, the runtime ends the tool with 141 instead. The proofs trust Stet's compiler and libraries.

The claims state this page again in Stet, and it's for a reader to see that they agree with it: [src/format.stet](src/format.stet) has a program's bytes, [src/effects.stet](src/effects.stet) the instructions, [src/reversibility.stet](src/reversibility.stet) a step, [src/watching_spec.stet](src/watching_spec.stet) stops and traces, [src/state_reading_spec.stet](src/state_reading_spec.stet) a state's text, and [src/promises.stet](src/promises.stet) a whole run. No rule above is left to a check at run time.

## What's only tested
These jobs have tests but no proof. `stet test --scripts` runs the tests.
- The assembler, with the line numbers and labels that it finds, and the bytes that it writes. Each opcode is compared with bytes that were written out by hand.
- Reading the command line, including which instruction or cells a PLACE or a CELL names.
- Reading the file or pipe that `--state` names, and that its comment lines and blank lines change no answer and don't add up in memory.
- The text of a trace, that a stretch of idle steps is never split, and that stops are listed in order and once each.
- Inputs that are in hex, that have a `+`, or that give a cell a negative value.
- Refusing a state or an input that can't be read, a state with no `pc`, and one that gives a name twice.
- How an instruction is spelled in a report, and the words of a refusal.
- That a refusal exits with 2 rather than 3, and that lost output exits with 3.

The tests also compare runs, traces, stops, reports and exit codes with a plain model, and the cipher with its published test vector. The speed, and the rest of the command's memory, were only measured by hand.
