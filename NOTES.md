# Notes

## Open questions
- **Should a line that runs exactly along an older bank, and on past its end, close the gap there?**
  An edge is in only one stretch, so the older one stays as it was marked, and the new one starts
  where it ends. After (50, 0) to (50, 50), and then (50, 0) to (50, 100), a shot at (50.03, 50) is
  in the gap that the first line left. Closing it would mean changing a stretch that's been saved.

## Rules that must always hold
1. If one triangle names another as its neighbor, that one names it back, across the same edge.
2. The triangles cover the whole pond, and no spot is covered twice.
3. A marked bank edge may be divided, but it's never flipped away.
4. The volume never falls as the level rises.
5. Every point that I measured is in the revised surface at its height, or I'm told why it isn't. An
   old point that `--replace` retires or raises is counted, and so is a shot that `--snap` moves.
   That goes for every shot in a CSV file.
6. A damaged surface is refused, and a run that fails never spoils a file that I had.
7. A point that I measure within 5 cm of a bank becomes part of it, unless something is in its way,
   or it's in the gap at a stretch's end, which is described below. A shot that snaps measures an old
   point again, which stays a floor point or a bank point as it was.
8. However often a bank is resurveyed, it stays within 5 cm of the line that I first marked.
9. `bank` never passes over an old point that disagrees with its line without naming or counting it.
   A point in the gap at a stretch's end doesn't disagree with that stretch.
10. `--replace` leaves no covered floor point behind, and never removes or changes an old point that
    isn't covered, or one of the survey's own.
11. Compared with a plain `patch`, `--replace` never moves a bank on the map, lowers one, or changes
    the rim.
12. `--snap` never moves an old point on the map, and by itself never changes the height of one that
    has no shot within that distance.
13. Marking a stretch again never doubles it, however often its crest has been resurveyed.

## Other rules
- A CSV file's numbers are rounded to the millimeter, and a half to the even one. `--step` and a
  level take at most 3 decimals.
- Column names may be in either case and any order, and other columns are ignored.
- In a quoted cell, a lone CR counts as the end of a line, so the file is refused.
- A CSV file that gives two heights for one spot is refused. An exact repeat counts as remeasured.
- An outline may run either way and may repeat its first corner at the end, but may not touch itself.
- `--out` replaces an existing file, but never one of the command's inputs.
- `patch` saves before it prints. If the table can't be printed, it exits with 2, but the surface is
  saved.
- The 5 cm are measured along x or along y, from the bank's line as first marked. 50 mm is on the
  bank, and 51 mm isn't.
- The 5 cm only count inside or on the circle that has the stretch as its diameter. That leaves a gap
  at each end, which takes in the wedge outside a bend. With a dike listed at (50, 0), (50, 50) and
  (50, 100), a point at (50.03, 50) doesn't join it, and `bank` doesn't name an old one there, though
  (50.03, 50.001) counts.
- An old point that's near a bank is never pulled into it. Measuring its spot again only changes its
  height.
- A point near a bank divides the edge that it's abreast of. Unless it's exactly on that edge, it
  doesn't if another bank, or a point that isn't part of this one, is in the way. A point just
  outside the rim then divides another of its edges, if it can, so as not to be left out.
- A point that's near two banks becomes part of only one.
- A new bank may cross another only at one of its own points. If it runs exactly through an old
  point, that point becomes part of it, and keeps its height. That leaves no gap, except in a surface
  that an earlier version saved, or where the line runs onto an older bank or off one.
- If two neighbors in a line, once they're in, are both part of one stretch that was marked before,
  nothing is marked between them, and its bends are no reason to refuse the line. That goes for the
  rim, and for an earlier stretch of the same line. They still take their heights, and old points
  that disagree with the line are still named.
- The same goes if a row of stretches leads all the way from one neighbor to the other, and they
  meet exactly on the line. Rule 13 needs that, since it's how a stretch is saved if it ran along an
  older bank, or if an earlier version marked it through an old point.
- An old point disagrees with a new line if its spot isn't listed in the line, it's within the 5 cm
  of one of the line's stretches, and it's more than 0.100 m above or below that stretch's nearest
  spot. The stretch's height runs evenly between its listed ends, and is rounded to the millimeter,
  a half to the even one.
- `bank` names such points after it has saved, each once, by its greatest difference. The greatest
  comes first, and ties go by x and then y. A point that's as far above one stretch as it's below
  another is called below.
- The reach of `--replace` is more than 0, and has at most 3 decimals. The survey goes in as it does
  without the option, and what it covers is judged on the banks as they then stand, rim included.
- A floor point is one that isn't part of a bank, and an old point is one whose spot the survey
  doesn't measure. A floor point of the survey covers an old point that's at most the reach away on
  the map, if the straight line between them touches no bank edge, except at the old point itself. A
  line that grazes a dike's end touches it.
- A covered floor point is retired. A covered point of an inner bank that's lower than every point
  that covers it is raised to the lowest of them. A point of the rim stays as it is, even where a
  dike meets it.
- `--replace` counts the old points after it has saved, and names the raised ones. The greatest rise
  comes first, and ties go by x and then y. It names ten at most, and counts the rest.
- The distance of `--snap` is more than 0 and at most 1 m, and has at most 3 decimals.
- A shot snaps to the nearest point that was in the surface before the run, if that's at most the
  distance away on the map. Ties go to the least x and then y. Banks and the rim play no part, and
  shots never snap to each other.
- The run then goes on as if the survey had listed that point's spot with the shot's height. So the
  shot counts as remeasured, and `--replace` takes the point as one of the survey's own, and measures
  its reach from there.
- Shots that snap to one point with the same height each count as remeasured. If their heights
  differ, the survey is refused, even if one is exactly on the point. The first such pair is named.
- `--snap` counts the shots that weren't exactly on their points, even if there are none. That comes
  after it has saved, straight after the counts of points.
- A table has a row for the deepest point, the brim, the last level and each multiple of the step.
- Above the brim, volumes are as if a vertical wall stood on the rim, and the output says so.
- Ground exactly at the level is dry, so two pools join only above their sill.
- A level's volume counts every hollow below it as filled, whether or not they're connected.
- A row notes the changes since the row before, so a pool that forms and joins another between two
  rows isn't noted. It names the three deepest new pools and joins, and counts the rest.
- Each volume is rounded to the liter by itself, so the pools' may not add up to exactly the table's.
