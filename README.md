# markers

Measures how much of a heap can be marked in parallel. SPEC.md says what it's for.
