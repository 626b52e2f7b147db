# shortfall
A Stet package that divides a supply among claims that add up to more than there is. SPEC.md says what it's for, and NOTES.md lists the rules that it has to keep.
