# Replaces the first r1 words of memory with their running totals, for r1 of 2 or more.
# Run backward, it takes differences.
        scratch r2, r3, r4      # the address, and two words that are borrowed from memory

        subi r1, 1
loop:   bnz r2, repeat
        exch r3, [r2]           # memory can't be read, only exchanged
        addi r2, 1
        exch r4, [r2]
        add r4, r3
        exch r4, [r2]           # so each word has to be put back
        subi r2, 1
        exch r3, [r2]
        addi r2, 1
repeat: bne r2, r1, loop
        sub r2, r1
        addi r1, 1
