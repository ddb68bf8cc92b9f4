# water-turns

Schedules a rice cooperative's sluice gate and pumps around tides and salty water. SPEC.md has the
brief, and NOTES.md the rules.
