// Derived values that depend on the clock and know the next moment at which they could change, so
// that a program can sleep instead of polling.

pub module
