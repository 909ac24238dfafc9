// Computes the window around a clock edge in which a flip-flop's data must be stable.

pub module
