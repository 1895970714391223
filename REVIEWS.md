# Reviews

## 2027-01-08, of ea415a4

### What I tried
- About 15,000 random ponds, each through several runs of `bank` and `patch`, with `--snap`,
  `--replace` and shots crowded around banks. None panicked or lost a point of the pond. The
  triangles, wet areas and pool counts matched a model of my own. So did which of 30,000 single shots
  joined a bank, going by the stretches that the file records.
- Odd CSV files and options, a file cut short, a pipe as the input, and an output that's a link to an
  input. Each was read rightly or refused.
- Up to a million points as transects, grids and a U-shaped pond, dense dikes and rims, and curved
  outlines of 16,000 corners. Only bug 2 and the dense rim below were slow.

Below, points are x,y,z, and each list is a CSV file with that header. The *square* is what `new`
makes of `0,0,2` `100,0,2` `100,100,2` `0,100,2`. The *floor* is the square, patched with `25,48,0`
`76,53,0.2`. The *dike* is the line `50,0,2` `50,100,2`.

### Bugs
**1. A shot 3 cm from the middle of a dike misses it, if the dike was marked through an old point.
`--replace` then retires the floor.**
- Input: patch the square with `25,48,0` `76,53,0.2` `50,50,2`, and then `bank` the dike. Patch in the
  crest shot `50.03,50,1.9`, with `--replace 30 --step 1`.
- Right answer: the shot joins the dike, by rule 7. Nothing is in its way, and it's 50 m from either
  end of the line's one stretch, so it isn't in a gap. It's then no floor point, and covers nothing.
  That's what happens if the dike is marked before the first survey: 3 inner bank edges, 0 retired,
  and 6375.767 m3 at the brim.
- What it did: 2 inner bank edges, 1 retired, and 3500.000 m3 at the brim. The east pool's only floor
  point is gone from the saved file. Without `--replace`, the shot stays off the dike too, and nothing
  says so.

**2. `bank` takes minutes to mark one straight dike along the rows of a fine grid.**
- Input: the outline `0,0,2` `2000,0,2` `2000,10,2` `0,10,2`, patched with a 10 cm grid at z = 0, for
  x from 0.1 to 1999.9 and y from 3 to 7 (819,959 points). Then `bank` the line `0,5.01,2`
  `2000,5.09,2`.
- Right answer: a few seconds. Patching in the whole grid takes 2.5 s, or 2.2 s if the dike is marked
  first. README.md only warns of dense rims and long reaches.
- What it did: it succeeded, after 174 s in one run and 231 s in another.
- A smaller input: a pond of 1000 by 500 m, two transects along y = 210 and y = 260 from x = 1 to 999,
  and a dike from rim to rim along y = 235. With points 10, 5 and 2.5 cm apart, `bank` took 4, 18 and
  68 s. At 1 cm (199,600 points) I stopped it after 9 minutes. With 2 cm of scatter in y, a spacing
  of 2 cm took 0.4 s.

### For the owner to decide
README.md or NOTES.md allows each of these, but each could hurt. The first five give a wrong brim or
wrong pools with no warning.
1. **The gap at a stretch's end can hide a notch.** List `50,0,2` in the square's outline too, and
   patch in the floor. The notch `50,0.03,1` then leaves the brim at 2.000, though `50.001,0.03,1`
   lowers it to 1.000. A crew that shoots square across from a stake could hit this.
2. **With `--snap 0.05`, a new notch can land on the floor.** Add `30,0.06,0` to the floor. The shot
   `30,0.02,1` lowers the brim to 1.000 in a plain patch. With `--snap`, it raises that floor point by
   a meter, and the brim stays at 2.000.
3. **A wall's foot can be taken for its top.** On the floor, `30,0.04,0.1` drops the brim to 0.100. So
   does `0.3,0.3,0.1` with `--snap 0.5`, which overwrites the corner's height.
4. **A point in the way keeps a notch off its dike, even from 50 m away.** On the floor with the dike,
   the notch `50.04,70,0.5` joins the pools at level 1. If `50.01,20,0.1` was there before the dike,
   the notch doesn't join it, and there are two pools. `bank` names the old point, but `patch` says
   nothing. By a rim's corner, the point in the way can be another shot of the same survey.
5. **A narrow notch is walled in.** On the floor with the dike, `50,69.9,2` `50.04,70,0.5` `50,70.1,2`
   all join the dike, but the pools are still shown apart at level 1.
6. **One shot on a wall can raise a foot for good.** Mark the foot `4,4,0` `96,4,0` `96,96,0` `4,96,0`
   `4,4,0` on the floor. With `--replace 10`, `2,3,1` raises (4, 4) by a meter, and says so. A later
   `6,6,-0.2` leaves it there, and says nothing.
7. **Shooting a stake twice stops `--snap`.** On the floor, `25.01,48,0.1` `24.99,48,0.101` are refused
   for a difference of 1 mm. This is the open question in NOTES.md.
8. **A dense scan of the rim is slow.** A 1 cm scan of just 20 m of rim, 20 cm wide (42,000 points),
   took 17 s with `--skip-outside`. A second such scan, 5 mm from the first, took 85 s.

## 2027-01-08, of 2be4363

The code is the same as in the review above, so its two bugs are still open. The terms are the same
too.

### What I tried
- About 4,000 random ponds, from 30 cm to 18,000 km across, each through seven runs of `bank` and
  `patch`, some with `--replace`. In most, I rewrote the file between runs as another program might,
  with its triangles shuffled and no longer Delaunay. None panicked, hung or lost a point of the pond.
  The tables' notes on where pools form and join matched a model of my own.
- About 16,000 of those files with a field or two changed and the checksum mended. None made `dump`
  or `patch` panic or hang.
- Halves of a millimeter, negative levels, the greatest step and reach, an empty survey, and quotes
  and stray CRs in a CSV file. Only case 4 below went wrong.
- A save that runs out of room, two runs saving to one name at once, and a full or closed standard
  output. None spoiled a file.
- Up to a million points in a comb-shaped pond, around a winding dike and inside a jagged rim, long
  bank lines, and transects replacing sparse points and the reverse. Only bug 1 and case 5 were slow.

### Bugs
**1. `--replace` takes minutes to retire 50 old points beside dense, straight transects.**
- Input: the outline `0,0,2` `1000,0,2` `1000,500,2` `0,500,2`, patched with a 100 m grid at z = 0,
  for x from 50 to 950 and y from 50 to 450 (50 points). Then patch in six transects at z = 0.1, along
  y = 10, 100, 200, 300, 400 and 490, with a point every centimeter from x = 1 to 998.99 (598,800
  points). Add `--replace 100`, which is about their spacing, as README.md advises.
- Right answer: a few seconds. The same survey takes 3 s without `--replace`, and 3 s with it if y has
  2 cm of scatter. README.md gives 8 s for replacing a million points, and only warns of a reach that
  a dike hides, though this pond has no dike.
- What it did: it retired the 50 points, after 439 s.
- Smaller inputs: with points 10, 5 and 2 cm apart, it took 6, 18 and 115 s. With the pond and both
  surveys turned by 17 degrees, 2 cm took 4 s. So it takes exactly straight rows, such as profiles
  that are cut from a gridded scan.

### For the owner to decide
README.md, NOTES.md or the rules of CSV allow each of these, but each could hurt. The first two give a
wrong brim or wrong pools with no warning.
1. **A notch in the rim beside a dike's end can miss the brim.** On the floor with the dike,
   `49.96,0.01,1` is 1 cm from the rim and 4 cm from the dike. It joins only the dike, and the brim
   stays at 2.000. Its mirror image, `50.04,0.01,1`, joins the rim, and lowers the brim to 1.000. A
   point near two banks doesn't go to the nearer one.
2. **Marking a dike again can double it, and hide later notches.** On the floor with the dike, patch
   in the crest shot `50.03,50,1.95`, and `bank` the dike again. That adds a second bank beside the
   first, with no note. The notch `50.03,70,0.5` then leaves two pools right up to the brim. Without
   the second `bank`, there's one pool at level 1.
3. **With `--replace`, a crest shot that's 6 cm off its dike retires the floor.** On the floor with the
   dike, `50.06,50,1.9` with `--replace 30` retires (76, 53), which is 1.7 m lower, and leaves 3500.000
   m3 at the brim. With `50.05,50,1.9`, it's 6418.500. The only sign is "1 retired". README.md warns
   that a stray shot can raise a foot, but not of this.
4. **Ditto marks in a column of notes swallow shots.** Under the header `x,y,z,note`, patch the square
   with `25,48,0,salt` `30,30,0.1,"` `76,53,-0.5,"`. The two marks are read as one quoted cell, so the
   deepest shot is lost, and it says "2 added, 0 remeasured, 0 skipped". That's correct CSV, and an
   odd number of marks is refused, but it goes against rule 5 for a file that's typed by hand.
5. **A dense, straight bank line is slow.** In bug 1's empty pond, a foot 4 m inside the rim took
   `bank` 2 s with 20,000 points, and 50 s with 80,000.
