# treewalk

A tree walker whose threads read folders ahead of the caller, and still deliver entries in sorted depth-first order.
