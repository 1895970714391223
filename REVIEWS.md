# Reviews

## 2027-01-08, of ea415a4

### What I tried
- About 15,000 random ponds, each through several runs of `bank` and `patch`, with `--snap`,
  `--replace` and shots crowded around banks. None panicked or lost a point of the pond. The
  triangles, wet areas and pool counts matched a model of my own. So did which of 30,000 single shots
  joined a bank, going by the stretches that the file records.
- Odd CSV files and options, a file cut short, a pipe as the input, and an output that's a link to an
  input. Each was read rightly or refused.
- Up to a million points as transects, grids and a U-shaped pond, dense dikes and rims, and curved
  outlines of 16,000 corners. Only bug 2 and the dense rim below were slow.

Below, points are x,y,z, and each list is a CSV file with that header. The *square* is what `new`
makes of `0,0,2` `100,0,2` `100,100,2` `0,100,2`. The *floor* is the square, patched with `25,48,0`
`76,53,0.2`. The *dike* is the line `50,0,2` `50,100,2`.

### Bugs
**1. A shot 3 cm from the middle of a dike misses it, if the dike was marked through an old point.
`--replace` then retires the floor.**
- Input: patch the square with `25,48,0` `76,53,0.2` `50,50,2`, and then `bank` the dike. Patch in the
  crest shot `50.03,50,1.9`, with `--replace 30 --step 1`.
- Right answer: the shot joins the dike, by rule 7. Nothing is in its way, and it's 50 m from either
  end of the line's one stretch, so it isn't in a gap. It's then no floor point, and covers nothing.
  That's what happens if the dike is marked before the first survey: 3 inner bank edges, 0 retired,
  and 6375.767 m3 at the brim.
- What it did: 2 inner bank edges, 1 retired, and 3500.000 m3 at the brim. The east pool's only floor
  point is gone from the saved file. Without `--replace`, the shot stays off the dike too, and nothing
  says so.

**2. `bank` takes minutes to mark one straight dike along the rows of a fine grid.**
- Input: the outline `0,0,2` `2000,0,2` `2000,10,2` `0,10,2`, patched with a 10 cm grid at z = 0, for
  x from 0.1 to 1999.9 and y from 3 to 7 (819,959 points). Then `bank` the line `0,5.01,2`
  `2000,5.09,2`.
- Right answer: a few seconds. Patching in the whole grid takes 2.5 s, or 2.2 s if the dike is marked
  first. README.md only warns of dense rims and long reaches.
- What it did: it succeeded, after 174 s in one run and 231 s in another.
- A smaller input: a pond of 1000 by 500 m, two transects along y = 210 and y = 260 from x = 1 to 999,
  and a dike from rim to rim along y = 235. With points 10, 5 and 2.5 cm apart, `bank` took 4, 18 and
  68 s. At 1 cm (199,600 points) I stopped it after 9 minutes. With 2 cm of scatter in y, a spacing
  of 2 cm took 0.4 s.

### For the owner to decide
README.md or NOTES.md allows each of these, but each could hurt. The first five give a wrong brim or
wrong pools with no warning.
1. **The gap at a stretch's end can hide a notch.** List `50,0,2` in the square's outline too, and
   patch in the floor. The notch `50,0.03,1` then leaves the brim at 2.000, though `50.001,0.03,1`
   lowers it to 1.000. A crew that shoots square across from a stake could hit this.
2. **With `--snap 0.05`, a new notch can land on the floor.** Add `30,0.06,0` to the floor. The shot
   `30,0.02,1` lowers the brim to 1.000 in a plain patch. With `--snap`, it raises that floor point by
   a meter, and the brim stays at 2.000.
3. **A wall's foot can be taken for its top.** On the floor, `30,0.04,0.1` drops the brim to 0.100. So
   does `0.3,0.3,0.1` with `--snap 0.5`, which overwrites the corner's height.
4. **A point in the way keeps a notch off its dike, even from 50 m away.** On the floor with the dike,
   the notch `50.04,70,0.5` joins the pools at level 1. If `50.01,20,0.1` was there before the dike,
   the notch doesn't join it, and there are two pools. `bank` names the old point, but `patch` says
   nothing. By a rim's corner, the point in the way can be another shot of the same survey.
5. **A narrow notch is walled in.** On the floor with the dike, `50,69.9,2` `50.04,70,0.5` `50,70.1,2`
   all join the dike, but the pools are still shown apart at level 1.
6. **One shot on a wall can raise a foot for good.** Mark the foot `4,4,0` `96,4,0` `96,96,0` `4,96,0`
   `4,4,0` on the floor. With `--replace 10`, `2,3,1` raises (4, 4) by a meter, and says so. A later
   `6,6,-0.2` leaves it there, and says nothing.
7. **Shooting a stake twice stops `--snap`.** On the floor, `25.01,48,0.1` `24.99,48,0.101` are refused
   for a difference of 1 mm. This is the open question in NOTES.md.
8. **A dense scan of the rim is slow.** A 1 cm scan of just 20 m of rim, 20 cm wide (42,000 points),
   took 17 s with `--skip-outside`. A second such scan, 5 mm from the first, took 85 s.
