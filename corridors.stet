// Finds the corridors that many paths share.

pub module
