# Bilingual paper ballot layout

Lays out two-language ballots for each voting district. SPEC.md has the brief, and NOTES.md the rules.
