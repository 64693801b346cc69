# ragged
Sorts items whose positions are only roughly equal into rows. SPEC.md says what it will do.
