# The Hiring Hall List

A union hall's dispatch service, as an HTTP API that stores its data. SPEC.md says what it's for.
