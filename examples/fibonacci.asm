# Given n in r1, leaves F(n) in r2 and F(n + 1) in r3, modulo 2^32.
        scratch r4              # counts the passes

        xori r3, 1

# An `if` is a pair of branches with the same answer, which jump over its body.
if:     bz r1, endif

# A loop is a pair too. The top one's condition is false on the way in, and true on the way round.
loop:   bnz r4, repeat
        add r2, r3
        swap r2, r3
        addi r4, 1
repeat: bne r4, r1, loop

        sub r4, r1              # r4 can't be erased, but it's known to equal r1
endif:  bz r1, if
