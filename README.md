# The Republic of Rowboat

A territory puzzle for the terminal. SPEC.md describes it, and NOTES.md lists its rules.
