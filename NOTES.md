# Notes

README.md explains the words that are used here. There's no open question about the spec.

## Rules that must always hold
1. If one triangle names another as its neighbor, that one names it back, across the same edge.
2. The triangles cover the whole pond, and no spot is covered twice.
3. A marked bank edge may be divided, but it's never flipped away.
4. The volume never falls as the level rises.
5. Every shot in a CSV file is in the revised surface at its height, or the user is told why it isn't.
   An old point that `--replace` retires or raises is counted, and so is a shot that `--snap` moves.
6. A damaged surface is refused, and a run that fails never spoils a file that the user had.
7. A shot within 5 cm of a bank becomes part of it, unless something is in its way, or it's in the gap
   at a stretch's end. A shot that's on an old point, or snaps to one, only changes that point's
   height, so it stays a floor point or a bank point as it was.
8. However often a bank is resurveyed, it stays within 5 cm of the line that was first marked.
9. `bank` never passes over an old point that disagrees with its line without naming or counting it.
   A point in the gap at a stretch's end doesn't disagree with that stretch.
10. `--replace` leaves no superseded floor point behind, and never removes or changes an old point
    that isn't superseded, or one of the survey's own.
11. Compared with a plain `patch`, `--replace` never moves a bank on the map, lowers one, or changes
    the rim, even where a dike meets it.
12. `--snap` never moves an old point on the map, and by itself never changes the height of one that
    has no shot within that distance.
13. Marking a stretch again never doubles it, however often its crest has been resurveyed. That goes
    for a row of stretches that meet exactly on the line too, since that's how a stretch is saved if
    it ran along an older bank, or if an earlier version marked it through an old point.

## Other rules

### Files and options
- A CSV file's numbers are rounded to the millimeter, and a half to the even one. A number on the
  command line has at most 3 decimals, and a step, a reach or a snap distance is more than 0.
- Column names may be in either case and any order, and other columns are ignored.
- In a quoted cell, a lone CR counts as the end of a line, so the file is refused.
- A CSV file that gives two heights for one spot is refused. An exact repeat counts as remeasured.
- An outline may run either way and may repeat its first corner at the end, but may not touch itself.
- `--out` replaces an existing file.
- `bank` and `patch` save before they print any count, note or table. If the table can't be printed,
  `patch` exits with 2, but the surface is saved.

### Banks
- A shot that's 50 mm from a stretch is on the bank, and one that's 51 mm from it isn't.
- The 5 cm only count inside or on the circle that has the stretch as its diameter. That leaves the
  gap at each end, which takes in the wedge outside a bend. With a dike listed at (50, 0), (50, 50)
  and (50, 100), the spot (50.03, 50) is in the gap, and (50.03, 50.001) isn't.
- The gap at an older stretch's end stays, even if a later line runs along it and on past that end.
  An edge is in only one stretch, so the new stretch starts where the older one ends.
- A shot near a bank divides the edge that it's abreast of. Unless it's exactly on that edge, it
  doesn't if another bank, or a point that isn't part of this one, is in the way. A shot just outside
  the rim then divides another of its edges, if it can, so as not to be left out.
- A new bank may cross another only at one of its own points. An old point that it runs exactly
  through keeps its height.
- Whether two neighbors in a line are joined already is judged once they're in, so an earlier stretch
  of the same line can join them. If they are, a bend between them is no reason to refuse the line,
  and old points that disagree with it are still named.
- To tell whether an old point disagrees with a line, its height is compared with the nearest spot of
  each stretch that it's within 5 cm of. A stretch's height runs evenly between its listed ends, and
  is rounded to the millimeter, a half to the even one.
- A point that disagrees is named by its greatest difference. If it's as far above one stretch as it's
  below another, it's called below.
- In the notes on old points that disagree, and on those that are raised, the greatest comes first,
  and ties go by x and then y.

### Replacing and snapping
- `--replace` judges what's superseded on the banks as they stand once the survey is in, rim included.
- The reach is measured on the map, and exactly the reach counts. A line of sight that grazes a dike's
  end touches it, but one that touches a bank only at the old point itself is clear.
- Shots never snap to each other, and those that land on one point with the same height each count as
  remeasured. If their heights differ, the survey is refused even if one is exactly on the point, and
  the first such pair is named.
- The count of snapped shots comes straight after the counts of points, even if it's 0.

### Tables
- Above the brim, volumes are as if a vertical wall stood on the rim, and the output says so.
- Ground exactly at the level is dry, so two pools join only above their sill.
- A row notes the changes since the row before, so a pool that forms and joins another between two
  rows isn't noted. It names the three deepest new pools and joins, and counts the rest.
