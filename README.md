# benchmeter

Lets several test scripts share one bench meter. SPEC.md has the brief, and NOTES.md the rules.
