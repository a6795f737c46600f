# corridors
A Stet package that finds the corridors that many paths share. SPEC.md describes it, and NOTES.md has its rules.
