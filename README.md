# fish-vet

Chooses repeating visit days for a traveling fish veterinarian. SPEC.md describes it.
