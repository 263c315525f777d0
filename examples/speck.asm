# The Speck64/128 cipher. Run it forward to encrypt r1 and r2, and backward to decrypt them.
# The key is in r3 to r6, lowest word first.
         scratch r7, r8         # the round, and how many there are

         xori r8, 27
encrypt: bnz r7, next
         rori r1, 8
         add r1, r2
         xor r1, r3
         roli r2, 3
         xor r2, r1

         rori r4, 8             # make the next round's key
         add r4, r3
         xor r4, r7
         roli r3, 3
         xor r3, r4
         swap r4, r5
         swap r5, r6
         addi r7, 1
next:    bne r7, r8, encrypt

# Uncompute the key schedule, which gives the key back and clears the counter.
unwind:  bne r7, r8, again
         subi r7, 1
         swap r5, r6
         swap r4, r5
         xor r3, r4
         rori r3, 3
         xor r4, r7
         sub r4, r3
         roli r4, 8
again:   bnz r7, unwind
         xori r8, 27
