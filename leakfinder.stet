// Finds slow leaks in the gauge readings of a long test.

pub module
