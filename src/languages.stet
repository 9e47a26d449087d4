// Which form of a plural each language uses for a number.

// The labels that a language can pick. A missing one is reported in this order.
pub type Category = zero | one | two | few | many | other
