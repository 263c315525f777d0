# Adds r1 times r2 to r3, for r2 of 1 or more.
        scratch r4              # counts the passes, and has to end at 0

loop:   bnz r4, repeat          # taken on every pass but the first
        add r3, r1
        addi r4, 1
repeat: bne r4, r2, loop        # taken on every pass but the last

        sub r4, r2              # r4 can't be erased, but it's known to equal r2
