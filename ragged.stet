// Sorts items whose positions are only roughly equal, such as the words on a scanned form, by first
// settling them into bands.

pub module
