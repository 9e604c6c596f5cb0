# Live sale cart pricing

A TCP server that prices the carts of a live shopping show. SPEC.md has the brief, and NOTES.md the rules.
