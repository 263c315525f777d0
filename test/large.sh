#!/bin/sh
# Runs the built program at sizes that the simulated tests can't reach.
set -eu

# Prints a run's state, without the verdict. The run has to exit with 0.
state_after() {
  "$PROGRAM" "$@" > out
  grep -v '^#' out
}

# This goes round all of memory for billions of steps, and scrambles it.
cat > scramble.asm <<'END'
top:    bnz r1, bottom
        exch r2, [r1]
        add r2, r1
        add r3, r2
        rol r3, r1
        xor r2, r3
        addi r1, 1
bottom: bnz r1, top
END
"$PROGRAM" assemble scramble.asm > scramble.ebb

# 200 million steps are undone by another process, which has only the final state to go on.
state_after forward scramble.ebb r3=12345 m7=9 --steps 0 > start
state_after forward scramble.ebb --state start --steps 200000001 > middle
[ "$(wc -l < middle)" -gt 65000 ]
state_after backward scramble.ebb --state middle --steps 200000001 > end
diff start end

# So is the largest number of steps that can be asked for.
echo 'addi r1, 1' > short.asm
"$PROGRAM" assemble short.asm > short.ebb
state_after forward short.ebb --steps 9223372036854775807 > middle
state_after backward short.ebb --state middle --steps 9223372036854775807 > end
printf 'r1=0\npc=0 jump=0 idle=0\n' | diff - end

# Without --steps, a run goes on to the end, however far that is.
printf 'top: bnz r1, bottom\naddi r1, 1\nbottom: bne r1, r2, top\n' > count.asm
"$PROGRAM" assemble count.asm > count.ebb
"$PROGRAM" forward count.ebb r2=100000000 > out
diff - out <<'END'
r1=100000000
r2=100000000
pc=3 jump=0 idle=0
# ran 300,000,000 steps forward, and reached the end
# clean
END
"$PROGRAM" backward count.ebb r1=100000000 r2=100000000 > out
grep -qx '# ran 300,000,000 steps backward, and reached the start' out

# A generator is run back through 50 million draws. The last was worked out by repeated squaring.
cat > draws.asm <<'END'
top:    bnz r3, bottom
        muli r1, 1664525
        addi r1, 1013904223
        addi r3, 1
bottom: bne r3, r2, top
END
state_after forward draws.asm r1=2027 r2=50000000 > middle
grep -qx r1=598818923 middle
state_after backward draws.asm --state middle | grep -qx r1=2027

# A program of a million instructions, with a jump across all of them.
{ echo 'top: bz r2, bottom'; yes 'addi r1, 3' | head -n 1000000; echo 'bottom: bz r2, top'; } > long.asm
"$PROGRAM" assemble long.asm > long.ebb
state_after forward long.ebb r2=1 | grep -qx r1=3000000
state_after backward long.ebb | grep -qx r1=0
state_after forward long.asm r2=1 --break bottom --watch m0..m65535 | grep -qx 'pc=1000001 jump=0 idle=0'
grep -qx '# break at 1000001 (line 1000002: bz r2, -1000001)' out

# A stop that's hundreds of millions of steps away is met, and the state is the plain run's.
printf 'top: bnz r1, bottom\naddi r1, 1\nbottom: bne r1, r2, top\nexch r1, [r3]\n' > store.asm
state_after forward store.asm r2=50000000 r3=65535 --steps 150,000,001 > plain
state_after forward store.asm r2=50000000 r3=65535 --watch m0..m65535 --steps 999,999,999 | diff plain -
grep -qx '# ran 150,000,001 steps forward, and reached the end' out
grep -qx '# watched m65535=0->50000000 at 3 (line 4: exch r1, \[r3\])' out

# A trace of 300 MB has a line for each step, and the whole output works as a state.
[ "$("$PROGRAM" forward scramble.asm --state start --trace --steps 5,000,000 | grep -c '^# step ')" = 5000000 ]
"$PROGRAM" forward scramble.asm --state start --trace --steps 5,000,000 |
  state_after backward scramble.asm --state - --steps 5,000,000 | diff start -
