# Notes

## Open questions
- **Should a new survey retire the old points around it?** The spec only speaks of inserting, so
  an old point stays until the same spot is measured again. If salt has built up and the new points
  fall between the old ones, the old ones remain as pits, and the volume is overstated.
- **How near a bank is on it?** Few whole millimeters lie exactly on a slanted line, so a point
  within 2 mm of a bank's line, as it was first marked, divides the bank, which then runs through it.
  That's finer than most surveys. A notch that's measured 3 mm off the line leaves the bank at its
  old height, so the brim is too high, or two pools are shown apart, and nothing says so. The
  alternative is a wider tolerance, such as 5 cm, which would change FORMAT.md.
- **Should a new bank take in the old points within 2 mm of it?** It only takes those exactly on it,
  since the others may be floor that a dike was built over. So a slanted dike that's marked after its
  crest was surveyed, or marked a second time, runs past a measured notch at full height, and the
  pools are shown apart. Until that's decided, mark banks first, or list the notch in the line.
- **Should a notch in a dike always let brine through?** The triangles are the Delaunay ones. If the
  crest's points are centimeters apart and the floor's are meters away, an edge can join the notch's
  two high neighbors, and wall it in. The alternative is to join each point of a bank to the floor.
- **Is the outline the crest of the banks, or their foot?** It's taken as the crest, so a table
  ends at the outline's lowest point, where the pond would overflow, unless it's asked to go higher.

## Rules that must always hold
1. If one triangle names another as its neighbor, that one names it back, across the same edge.
2. The triangles cover the whole pond, and no spot is covered twice.
3. A marked bank edge may be divided, but it's never flipped away.
4. The volume never falls as the level rises.
5. Every point that I measured is in the revised surface at its height, or I'm told why it isn't.
6. A damaged surface is refused, and a run that fails never spoils a file that I had.

## Other rules
- A CSV file's numbers are rounded to the millimeter, and a half to the even one. `--step` and a level
  take at most 3 decimals.
- Column names may be in either case and any order, and other columns are ignored.
- A CSV file that gives two heights for one spot is refused. An exact repeat counts as remeasured.
- An outline may run either way and may repeat its first corner at the end, but may not touch itself.
- `--out` replaces an existing file, but never one of the command's inputs.
- `patch` saves before it prints. If the table can't be printed, it exits with 2, but the surface is
  saved.
- A point near a bank divides the edge that it's abreast of. Unless it's exactly on that edge, it
  doesn't if another bank, or a point that isn't part of this one, is in the way. A point just
  outside the rim then divides another of its edges, if it can, so as not to be left out.
- A new bank may cross another only at one of its own points. If it runs exactly through an old
  point, that point becomes part of it, and keeps its height.
- A table has a row for the deepest point, the brim, the last level and each multiple of the step.
- Above the brim, volumes are as if a vertical wall stood on the rim, and the output says so.
- Ground exactly at the level is dry, so two pools join only above their sill.
- A level's volume counts every hollow below it as filled, whether or not they're connected.
- A row notes the changes since the row before, so a pool that forms and joins another between two
  rows isn't noted. It names the three deepest new pools and joins, and counts the rest.
- Each volume is rounded to the liter by itself, so the pools' may not add up to exactly the table's.
