# Player inventory migration

An HTTP service that converts retired items across every saved inventory in a game. SPEC.md has the
brief, and NOTES.md has the rules.
