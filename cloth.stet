// Simulates cloth that tears, for an engine that is written in C.
