# Reviews

## 2027-01-08, after named corners (5046ad9)
Two bugs, both in the plain map. The even map was right on every input below.

### What I tried
- 12,680 calls on shuffled grids, jagged patches, tubes, spheres, spikes and piles of vertices, on both outlines, plain and even, with automatic, random and bunched corners. I checked each map's folds, border, corners and stretches in exact fractions. Nothing panicked, no map had a fold and no even map was refused as folded. Stretches agreed to five digits, but on 23 plain maps of piled vertices, where faces have almost no area.
- On 1,500 more patches: naming the package's own corners gives the same map, a rectangle keeps its corners, and an even map keeps 95% of the circle's area.
- Lookups on 1,220 patches, against an exact search of every face. All found the nearest spot, and could be undone with `within: 0.0`.
- 26 awkward shapes of up to 120,000 faces, such as fans, mazes, combs, horns and strips. The slowest map took 12 s. An empty mesh, 200,000 loose faces, and as many on one edge or one vertex were refused at once with the right counts.

### Bug 1: a flat round label is refused on the square, once it's split as the refusal advises
**Input.** A flat disk with no inner vertices, as drawing programs export one. Vertex i of n is at (cos 2πi/n, sin 2πi/n, 0). Call `split_chords`, and then `onto(split.mesh, :square)` with these corners.

| n | Faces | Corners | Before the split | After it, plain | Even |
|-|-|-|-|-|-|
| 1,000 | A fan: (0, 1, 2), (0, 2, 3), … | 625, 875, 125, 375 | `:missed_ear` | `:folded(0)` | 1.09 |
| 512 | A zigzag: (0, 510, 511), (0, 1, 510), (1, 509, 510), (1, 2, 509), … | 320, 448, 64, 192 | `:missed_ear` | `:folded(1520)` | 1.11 |
| 1,024 | Clipped ears: (0, 1, 2), (2, 3, 4), …, then (0, 2, 4), … | none | `:too_many_ears` | `:folded(254)` | 2.04 |
| 512 | The fan | none | a map, with 1.26 | `:folded(0)` | 1.11 |

**The right answer** is a map. The patch is flat and convex, with no tube, finger or pile of vertices, which are the causes of `:folded` that README.md and NOTES.md give. README.md recommends the plain map "for a shallow patch with a smooth border", says that any four corners in order "will do", and gives `split_chords` as the cure for both of the first refusals.

**What it did.** It refused each, as in "face 0 is squeezed too small for flat coordinates to hold". Smaller labels get a map that's no use. The zigzag with n = 360 has an overall stretch of 37 million, or 1.08 with its vertices listed in another order. A 16 by 4 label with corners of radius 1, 20 vertices and clipped ears has 161, where its even map has 1.6.

A 120-digit solve with the same weights gives the second row a face of area 1e-19, so the solver's rounding isn't at fault.

### Bug 2: a round trip on a short tube misses by far more than README.md says
**Input.** A tube of radius 1 and length 10, closed by a flat fan at z = 0. It has 16 vertices in each of 251 rings, 0.04 apart, with faces as `revolved` in test/large.stet lists them. Take its plain map on the circle, call `to_flat` on (0.3, 0.3, 0), and `to_surface` on that flat point.

**The right answer** is the same position to within 1e-11, which README.md promises "if the tube is 10 radii long", with no word about its mesh.

**What it did.** It came to (0.30161, 0.30161, 0), which is 0.002 away, and other points missed by 0.005. With rings 0.1 apart the miss is 4e-8, and with rings 0.5 apart it's 1e-12. The general bound in rule 5 of NOTES.md does hold, since the worst `most` is 4e12.

### Known gaps, for the owner to decide
- **Close rings spoil a plain map much sooner than "30 to 35 radii, sooner if it's finely meshed" suggests.** With 16 spokes, a cup 2 radii deep has an overall stretch of 1.9 with 5 rows of faces, and 883 with 100. One 3 radii deep is refused with 1,000 rows. README's sphere to 150° has 5,886 with 100 rings. Lathed shapes are often meshed like this. Should the plain map cope, or should README.md send them to the even one?
- **A plain map succeeds however stretched it is.** Figures up to 1e12 came back as ordinary maps, and only a caller who reads `overall_stretch()` learns that the texture is lost. Should the README's examples check it?
- **Named corners that leave a long end without one can fold a plain map.** On 100 by 2 cells, split, naming (1, 0), (1, 2), (0, 2) and (0, 0) is refused. Naming (90, 0), (90, 2), (0, 2) and (0, 0) gives 3 million, against 4.6 for the even map. The message names a face, and doesn't suggest other corners or the even map.
