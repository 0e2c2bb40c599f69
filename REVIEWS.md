# Reviews

## 2027-01-08, after named corners (5046ad9)
Two bugs, both in the plain map. The even map was right on every input below.

### What I tried
- 12,680 calls on shuffled grids, jagged patches, tubes, spheres, spikes and piles of vertices, on both outlines, plain and even, with automatic, random and bunched corners. I checked each map's folds, border, corners and stretches in exact fractions. Nothing panicked, no map had a fold and no even map was refused as folded. Stretches agreed to five digits, but on 23 plain maps of piled vertices, where faces have almost no area.
- On 1,500 more patches: naming the package's own corners gives the same map, a rectangle keeps its corners, and an even map keeps 95% of the circle's area.
- Lookups on 1,220 patches, against an exact search of every face. All found the nearest spot, and could be undone with `within: 0.0`.
- 26 awkward shapes of up to 120,000 faces, such as fans, mazes, combs, horns and strips. The slowest map took 12 s. An empty mesh, 200,000 loose faces, and as many on one edge or one vertex were refused at once with the right counts.

### Bug 1: a flat round label is refused on the square, once it's split as the refusal advises
**Input.** A flat disk with no inner vertices, as drawing programs export one. Vertex i of n is at (cos 2πi/n, sin 2πi/n, 0). Call `split_chords`, and then `onto(split.mesh, :square)` with these corners.

| n | Faces | Corners | Before the split | After it, plain | Even |
|-|-|-|-|-|-|
| 1,000 | A fan: (0, 1, 2), (0, 2, 3), … | 625, 875, 125, 375 | `:missed_ear` | `:folded(0)` | 1.09 |
| 512 | A zigzag: (0, 510, 511), (0, 1, 510), (1, 509, 510), (1, 2, 509), … | 320, 448, 64, 192 | `:missed_ear` | `:folded(1520)` | 1.11 |
| 1,024 | Clipped ears: (0, 1, 2), (2, 3, 4), …, then (0, 2, 4), … | none | `:too_many_ears` | `:folded(254)` | 2.04 |
| 512 | The fan | none | a map, with 1.26 | `:folded(0)` | 1.11 |

**The right answer** is a map. The patch is flat and convex, with no tube, finger or pile of vertices, which are the causes of `:folded` that README.md and NOTES.md give. README.md recommends the plain map "for a shallow patch with a smooth border", says that any four corners in order "will do", and gives `split_chords` as the cure for both of the first refusals.

**What it did.** It refused each, as in "face 0 is squeezed too small for flat coordinates to hold". Smaller labels get a map that's no use. The zigzag with n = 360 has an overall stretch of 37 million, or 1.08 with its vertices listed in another order. A 16 by 4 label with corners of radius 1, 20 vertices and clipped ears has 161, where its even map has 1.6.

A 120-digit solve with the same weights gives the second row a face of area 1e-19, so the solver's rounding isn't at fault.

### Bug 2: a round trip on a short tube misses by far more than README.md says
**Input.** A tube of radius 1 and length 10, closed by a flat fan at z = 0. It has 16 vertices in each of 251 rings, 0.04 apart, with faces as `revolved` in test/large.stet lists them. Take its plain map on the circle, call `to_flat` on (0.3, 0.3, 0), and `to_surface` on that flat point.

**The right answer** is the same position to within 1e-11, which README.md promises "if the tube is 10 radii long", with no word about its mesh.

**What it did.** It came to (0.30161, 0.30161, 0), which is 0.002 away, and other points missed by 0.005. With rings 0.1 apart the miss is 4e-8, and with rings 0.5 apart it's 1e-12. The general bound in rule 5 of NOTES.md does hold, since the worst `most` is 4e12.

### Known gaps, for the owner to decide
- **Close rings spoil a plain map much sooner than "30 to 35 radii, sooner if it's finely meshed" suggests.** With 16 spokes, a cup 2 radii deep has an overall stretch of 1.9 with 5 rows of faces, and 883 with 100. One 3 radii deep is refused with 1,000 rows. README's sphere to 150° has 5,886 with 100 rings. Lathed shapes are often meshed like this. Should the plain map cope, or should README.md send them to the even one?
- **A plain map succeeds however stretched it is.** Figures up to 1e12 came back as ordinary maps, and only a caller who reads `overall_stretch()` learns that the texture is lost. Should the README's examples check it?
- **Named corners that leave a long end without one can fold a plain map.** On 100 by 2 cells, split, naming (1, 0), (1, 2), (0, 2) and (0, 0) is refused. Naming (90, 0), (90, 2), (0, 2) and (0, 0) gives 3 million, against 4.6 for the even map. The message names a face, and doesn't suggest other corners or the even map.

## 2027-01-08, a second look (f3c4391)
Two more bugs, both on a flat label with vertices that nearly coincide, as a cut or a stitched seam can leave them. The code hasn't changed, so the two above still stand.

### What I tried
All through a separate program that added the package with `stet add`.

- Flat rectangles whose map is known, with doubled columns, doubled vertices and T-junctions, at gaps from 0.01 down to 0.
- The counts of 2,000 surfaces of random voxels, with holes, pinches, branching edges and repeated faces. All agreed with a count of my own.
- `split_chords` on 1,000 random polygons. Each face's parts add up to it exactly, and splitting twice changes nothing.
- Both maps of 4,000 small patches whose coordinates mix sizes from 1e-322 to 1e307. There was no panic, no NaN and no lost lookup.
- Both maps in over 200 cases, such as coiled, twisted and branching tubes, narrow necks, unmerged poles, graded grids, terrain with no-data heights and a border of 1.2 million vertices. No even map was refused. The slowest took 39 s, for 354,294 faces made by cutting each in three, 11 times over.
- The edge of `within`, the time of lookups off the surface, eight tasks that share a map, README's examples and the demo.

In both bugs, the label is a grid at z = 0. Its vertices are listed row by row from (0, 0), and its cells are cut as in TICKET.md.

### Bug 1: a hairline column of faces warps the picture on a flat label
**Input.** A label of 16 by 4, with columns at x = 0, 1, 1.000001 and 16, and rows at y = 0, 1, 2, 3 and 4. Call `onto(label, :square, corners: [0, 3, 19, 16])`. Naming no corners gives the same.

**The right answer** has each vertex (x, y) at (x / 16, y / 4), to within a few millionths. So (1, 2) is at (0.0625, 0.5), and the overall stretch is 1.458. This is the surface of the ticket's first case, every face has some area, and README.md says to choose the plain map "where a pattern has to keep its shape". tests/square.tests also says that "a rectangle with a repeated column of vertices is just scaled too", but only tries even spacing.

**What it did.** It put (1, 2) at (0.404, 0.5), with no warning. Along the middle row, 40% of the picture is squeezed into the label's first sixteenth, and the picture's center is painted at x = 3.4 and not 8. The even map doesn't cure it.

| The third column's x | Where the plain map puts (1, 2) | Plain figure | Even figure |
|-|-|-|-|
| 1.0001 | (0.0625, 0.5), which is right | 1.458 | 1.458 |
| 1.00001 | (0.125, 0.508) | 1.502 | 1.500 |
| 1.000001 or 1.0000001 | (0.404, 0.5) | 2.154 | 1.647 |
| 1 | (0.199, 0.518) | 1.610 | 1.595 |

One pair is enough. Take (0, 0), (16, 0), (16, 4), (0, 4), (1, 2) and (1.000001, 2), with faces (0, 1, 5), (1, 2, 5), (2, 3, 5), (3, 4, 5), (3, 0, 4) and (0, 5, 4), and name 0, 1, 2, 3. The plain map puts vertex 5 at (0.333, 0.5).

NOTES.md gives limits on the weights, but the only harm that it names is a refusal as `:folded`.

### Bug 2: a rounding error on its side costs a rectangle one of its corners
**Input.** A label with columns at x = 0, 2, 4, 6, 6, 8, 10, 12, 14 and 16, and rows at y = 0, 2 and 4. Move vertex 4 from (6, 0) to (6, 1e-15), and call `onto(label, :square)`.

**The right answer** has the label's own corners on the square's, as it does before the move. NOTES.md says that "a rectangle keeps its own corners, unless it has an ear elsewhere". It has no ear elsewhere, and the move is a thirtieth of what rule 5 calls the patch's rounding.

**What it did.** Both maps put (6, 0), which is partway along a side, on the corner (0, 0). The label's own corner went to (0, 0.6) in the plain map, whose worst `most` rose from 2 to 6.2. With random errors of up to 1e-14 in every x and y, 93 of 200 labels lost a corner. Naming the corners avoids it.

### A known gap, for the owner to decide
- **`to_flat` slows down away from the surface, with no slivers needed.** README.md says that a lookup "tries every face whose bounding box is near the point", and only gives slivers as the slow case. On the slope z = x + y, with 300 by 300 cells, a lookup and its undoing took 6 µs on the surface, 0.6 ms from about one width away and 5 ms from about ten. In a half sphere of 179,700 faces, they took 0.25 ms halfway to the center and 28 ms at it. So projecting a million points from one width away would take about ten minutes. Should README.md say so?
