# ebb

An emulator for a processor that can run backward. Every instruction has an inverse, so it gets back to where it started without keeping any history. It tells you about branch pairs that don't match, and about scratch storage that your program didn't clear.

## Try it
Build it with `stet release -o out/ebb`, and put out/ on your PATH.

    $ ebb assemble examples/fibonacci.asm > fibonacci.ebb
    $ ebb forward fibonacci.ebb r1=10
    r1=10
    r2=55
    r3=89
    r4=0
    pc=9 jump=0 idle=0
    # ran 54 steps forward, and reached the end
    # clean

What a run prints is its whole state, so another run can start from it and undo it:

    $ ebb forward fibonacci.ebb r1=10 --steps 30 | ebb backward fibonacci.ebb --state - --steps 30
    r1=10
    r2=0
    r3=0
    r4=0
    pc=0 jump=0 idle=0
    # ran 30 steps backward, and reached the start
    # clean

Sorting has to keep a record of the order that it erases, and trusts that record to start at 0:

    $ ebb assemble examples/sort.asm > sort.ebb
    $ ebb forward sort.ebb r1=3 r2=5 r3=1
    r1=3
    r2=5
    r3=1
    pc=3 jump=3 idle=0
    # ran 1 step forward, and got stuck
    # mismatched pair: 0 (bge r2, r1, +3) jumped to 3 (bz r3, -3), which didn't cancel the jump
    # scratch not cleared: r3=1
    # not clean

examples/ also has running totals in memory, and a cipher that decrypts when it's run backward.

## The command
    ebb forward  PROGRAM [NAME=VALUE...] [--steps N] [--state FILE]
    ebb backward PROGRAM [NAME=VALUE...] [--steps N] [--state FILE]
    ebb assemble SOURCE > PROGRAM

`forward` begins at the start of the program and `backward` at its end, with everything at 0. `--state` and the inputs change that. An input is `r1=5`, `m100=0xff`, `r2=-1`, or one of `pc`, `jump` and `idle`.

A run goes as far as it can, or takes exactly `--steps` steps, up to 2^63 - 1. It's **clean** if it reached the end (or, going backward, the start), all declared scratch is 0, and no branch pair is mismatched. The exit code is 0 if it's clean or merely paused, 1 if it's not clean, 2 if the program or an input was refused, and 3 if output was lost.

It takes 2 to 3 seconds for a billion steps, in under 1 MB for a small program.

## The processor
There are 16 registers, `r0` to `r15`, and 65,536 words of memory, `m0` to `m65535`. All hold 32 bits. Arithmetic wraps, comparisons are unsigned, and an address is the low 16 bits of a register.

| Instruction | Opcodes, in hex | What it does |
|-|-|-|
| `add`, `sub`, `xor` `a, b` | 01, 02, 03 | `a += b`, `a -= b`, `a ^= b` |
| `rol`, `ror` `a, b` | 04, 05 | rotates a left or right by b |
| `swap a, b` | 06 | swaps two registers |
| `exch a, [b]` | 07 | swaps a with the word of memory at b |
| `addi`, `subi`, `xori`, `roli`, `rori` `a, 5` | 11 to 15 | the first five, with a constant for b |
| `bra label` | 20 | always branches |
| `bz`, `bnz` `a, label` | 21, 22 | branches if a is 0, or isn't |
| `beq`, `bne`, `blt`, `bge` `a, b, label` | 23 to 26 | branches if `a == b`, `a != b`, `a < b`, `a >= b` |

`add`, `sub`, `xor`, `rol`, `ror` and `exch` would destroy information if a and b were the same register, so a program that has one of those is refused.

**Branches come in pairs.** After each step, `pc` moves on by the `jump` register, or by 1 if that's 0. A branch that's taken adds its distance to `jump`. So it has to land on a branch that points back and is also taken, which returns `jump` to 0. If it doesn't, the pair is mismatched, and the run is stuck there. The same pair makes an `if` or a loop: if a run falls into the lower branch and that's taken, it goes round again.

**Idling.** Steps that are taken at an end of the program, or while stuck, only count up or down in `idle`. That's how any number of steps can be undone by the same number.

In assembly language, `#` begins a comment and `name:` is a label. `scratch r3, r4, m100..m115` declares scratch registers, and at most one block of scratch memory. The bytes of a program are described at the top of [src/programs.stet](src/programs.stet).

## What's proved
- Every instruction's inverse restores all the registers and memory.
- From any state that the command accepts, N steps in one direction and then N in the other restore every bit. The one run that's refused is one that would take `idle` past 2^63 - 1.
- Taking steps allocates no memory, and the fast loop ends in the same state as single steps would.
- A run is judged clean exactly if it finished, all its declared scratch is 0, and every branch's target points back. A run that stops at an uncancelled jump is judged stuck. Every branch without a partner is listed, and so is every uncleared scratch cell unless the run is paused.
- If a program is accepted, its instructions and scratch are just the ones in its file, and none of them is of a kind that's refused above.
- No program or input can crash the tool, short of running out of memory.

## What's only tested
- That each instruction does what the table says. It's compared with a plain model, and with the cipher's published test vector.
- That each refused instruction really does destroy information, and that every well-formed program is accepted.
- Printing the verdict, printing a state and reading it back, the exit codes, and the assembler.
