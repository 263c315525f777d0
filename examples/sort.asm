# Puts the smaller of r1 and r2 in r1. Sorting forgets which order they came in, and nothing can be
# forgotten here, so this can't always be clean.
       scratch r3

if:    bge r2, r1, endif
       swap r1, r2
       xori r3, 1               # remembers the swap, and can't be cleared
endif: bz r3, if
