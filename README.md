# Pallet stack validation service
An HTTP service that checks how a pallet is stacked, and seals the plans that pass. SPEC.md is the
brief, and NOTES.md has the rules.
