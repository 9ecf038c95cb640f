# Finding Enough Referees

An HTTP service that offers a journal's manuscripts to referees in waves. SPEC.md describes it, and
NOTES.md has its rules.
