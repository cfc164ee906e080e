// Finds the nearest valid correlation table to an inconsistent one.

pub module
