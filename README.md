# Cave Survey Plan

Turns tape, compass and slope readings into a cave map. SPEC.md has the brief.
