# passages
A library for C programs that searches a maintenance manual for phrases and nearby words. SPEC.md says what it's for.
