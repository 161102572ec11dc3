# workspace

A Stet package that presorts records of uneven lengths into long runs, by replacement selection in
one region of memory. SPEC.md describes it, and NOTES.md has its rules.
