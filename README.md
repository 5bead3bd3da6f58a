# drumrace

Anneals the placement of a program on an imaginary 1950s computer's drum, and races it against the naive layout. It's being built: so far there's the drum and the order code.
