// Finds the edge between passing and failing settings across several ordered dials, assuming that
// turning any dial up can only make passing harder.

pub module
