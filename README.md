# Shared constants with units

A TCP console for a collaboration's physical constants. SPEC.md says what it's for.
