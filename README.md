# A Summer Chasing Sprites

A terminal game about photographing the red flashes above thunderstorms. SPEC.md describes it.
