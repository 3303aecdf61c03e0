# Next Term's Course Copy

An HTTP service on Postgres that copies chosen parts of a class into a new term. SPEC.md has the
brief, and NOTES.md the rules.
