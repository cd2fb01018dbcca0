# Dated Interface Versions

An HTTP service that keeps one copy of each record, and lets every client read and write it in the
shape that was current when that client joined. SPEC.md has the brief, and NOTES.md the rules.
