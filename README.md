# moments

Picks well-separated random times within irregular availability. SPEC.md says what it's for.
