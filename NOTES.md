# Notes

## Open questions
- **Should a new survey retire the old points around it?** The spec only speaks of inserting, so
  an old point stays until the same spot is measured again. If salt has built up and the new points
  fall between the old ones, the old ones remain as pits, and the volume is overstated.
- **How near a bank is on it?** Few whole millimeters lie exactly on a slanted line, so a point
  within 2 mm of a bank's line, as it was first marked, divides the bank, which then runs through it.
- **Is the outline the crest of the banks, or their foot?** It's taken as the crest, so a table
  ends at the outline's lowest point, where the pond would overflow, unless it's asked to go higher.

## Rules that must always hold
1. If one triangle names another as its neighbor, that one names it back, across the same edge.
2. The triangles cover the whole pond, and no spot is covered twice.
3. A marked bank edge may be divided, but it's never flipped away.
4. The volume never falls as the level rises.
5. Every point that I measured is in the revised surface at its height, or I'm told why it isn't.
6. A damaged surface is refused, and a run that fails never spoils a file that I had.

## Other rules
- A CSV file's numbers are rounded to the millimeter. `--step` and a level take at most 3 decimals.
- Column names may be in either case and any order, and other columns are ignored.
- A CSV file that gives two heights for one spot is refused. An exact repeat counts as remeasured.
- An outline may run either way and may repeat its first corner at the end, but may not touch itself.
- `--out` replaces an existing file, but never one of the command's inputs.
- A point near a bank divides the edge that it's abreast of. Unless it's exactly on that edge, it
  doesn't if another bank, or a point that isn't part of this one, is in the way.
- A new bank may cross another only at one of its own points. If it runs exactly through an old
  point, that point becomes part of it, and keeps its height.
- A table has a row for the deepest point, the brim, the last level and each multiple of the step.
- Above the brim, volumes are as if a vertical wall stood on the rim, and the output says so.
- Ground exactly at the level is dry, so two pools join only above their sill.
- A level's volume counts every hollow below it as filled, whether or not they're connected.
- A row notes the changes since the row before, so a pool that forms and joins another between two
  rows isn't noted. It names the three deepest new pools and joins, and counts the rest.
- Each volume is rounded to the liter by itself, so the pools' may not add up to exactly the table's.
