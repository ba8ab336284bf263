# totals
A Stet package for the totals that packs of given sizes can add up to. SPEC.md says what it's for.
