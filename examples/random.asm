# A random number generator. Given a seed in r1, it makes r2 draws, and leaves the last in r1.
# Run backward from that draw, it finds the seed.
        scratch r3              # counts the draws

if:     bz r2, endif
draw:   bnz r3, repeat
        muli r1, 1664525        # this has to be odd, or the draw couldn't be undone
        addi r1, 1013904223
        addi r3, 1
repeat: bne r3, r2, draw

        sub r3, r2
endif:  bz r2, if
