# Trolleybus Diversion Desk

An HTTP service on Postgres that finds diversions through one-way overhead wires. SPEC.md has the brief, and NOTES.md the rules.
