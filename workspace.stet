// Presorts records of uneven lengths into long runs, by replacement selection in one region of
// memory.

pub module
