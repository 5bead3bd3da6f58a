# drumrace

Anneals the placement of a program on an imaginary 1950s computer's drum, and races it against the naive layout. It's still being built.

## The machine
The Meridian's drum has 64 tracks of 64 words, with a head for each track. A word passes in 250 µs, which is one *word time*, so a revolution takes 16 ms. Words have 32 bits, and arithmetic wraps.

An instruction has an operation (7 bits, numbered from 1 in the order below), an index bit, an operand (12 bits) and its successor's address (12 bits). The machine waits for the instruction, and takes a word time to read it, one to decode it, and one more to add the index register if it's indexed. If it needs a word from the drum, it waits for that, and takes a word time to read or write it. Then it does the operation.

| Operation | Word times | What it does |
|-|-:|-|
| load, store, add, subtract, mask | 1 | Works on the accumulator and a word on the drum |
| multiply | 16 | The same, with 2^30 standing for 1, rounding down |
| divide | 32 | The same, rounding toward 0. It stops the machine if the quotient won't fit |
| negate | 1 | |
| shift_left, shift_right | 2 | By the operand's last five bits |
| set_index | 1 | Copies the accumulator to the index register |
| if_negative, if_zero | 1 | Goes to the operand, in place of the successor |
| call, resume | 1 | Puts the operand in the link register, or goes to the address that's there |
| print | 8 | Sends the accumulator's nonzero bytes to a buffered printer, highest first |
| halt | 0 | |
