# Notes

## Open questions
- **Should a new survey retire the old points around it?** The spec only speaks of inserting, so
  an old point stays until the same spot is measured again. If salt has built up and the new points
  fall between the old ones, the old ones remain as pits, and the volume is overstated.
- **How near a bank is on it?** Few whole millimeters lie exactly on a slanted line, so a point
  within 2 mm of a bank's line, as it was first marked, divides the bank, which then runs through it.
- **Is the outline the crest of the banks, or their foot?** It's taken as the crest, so a table
  ends at the outline's lowest point, where the pond would overflow, unless it's asked to go higher.

## Rules that must always hold
1. If one triangle names another as its neighbor, that one names it back, across the same edge.
2. The triangles cover the whole pond, and no spot is covered twice.
3. A marked bank edge may be divided, but it's never flipped away.
4. The volume never falls as the level rises.
5. Every point that I measured is in the revised surface at its height, or I'm told why it isn't.
6. A damaged surface is refused, and a run that fails never spoils a file that I had.
