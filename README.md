# revocable

A capability kernel for game mods. SPEC.md says what it's for.
