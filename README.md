# Library hold queue

A TCP server that keeps a library's patrons in line for its books. SPEC.md has the brief.
