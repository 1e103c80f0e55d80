// Answers questions about an endlessly repeating network, given one cell of it.

pub module
