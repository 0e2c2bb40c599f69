# Notes

## Open questions
- Should the even map of a flat rectangle be just scaled too? Rule 10 is taken to be about the plain map. The even map already warps some seamless 16 by 4 labels to lower its figure, and a seam along the border gives it more room to.

## Rules that must always hold
All but rules 7 and 10 hold of plain and even maps alike.

1. A map that I'm given has no flipped or collapsed triangle.
2. My border goes once around the target, on its outline, in the order that it has on the mesh.
3. A mesh that isn't a disk is refused, and the counts of its pieces, borders and handles are exact.
4. Each inner vertex is a positive weighted average of its neighbors.
5. A position that I convert to the other side and back comes home, but for rounding, which the stretch magnifies. A patch's *rounding* is 2e-15 of its largest coordinate, or a step between floats if that's more.
   - A spot's flat point and position are always found again, even with `within: 0.0`. They're where its face and weights say, to within 1e-15 and the rounding.
   - A position comes home to within the rounding plus 1e-15 × `scale()` × `most`, for the most stretched face that's within 1e-15 of its flat point.
   - A flat point comes home to within 1e-15 plus the rounding ÷ (`scale()` × `least`), for the least stretched face on the way. Where the surface touches itself or a face has no area, it may come to another spot with the same position.
6. The stretch that's reported for a face is what the map does to that face.
7. A patch that gets a plain map gets an even one on the same outline and with the same corners, whose overall stretch is never more.
8. In any map that I get, each vertex that I named is exactly on the corner that I named it for.
9. If I name no corners, the package chooses them, at no extra cost. Naming the ones that it would have chosen gives exactly the same map.
10. A seam, however narrow, doesn't warp my flat rectangular label. On its own corners, its plain map is just scaled, but for the least spacing that its border needs. README.md gives the limits.
11. My rectangle keeps its own corners, unless it has an ear elsewhere. No seam costs it one, and nor do errors in each coordinate of up to a millionth of its shorter side.

## Other rules
- A map's overall stretch is the square root of the mean of (most² + least²) / 2 over its faces, weighted by their areas on the surface.
- A map is plain unless the caller asks for an even one. A comb or a long tube whose plain map is too squeezed for floats is refused as `:folded`, and never switched to the even map unasked.
- Each refusal for ears says to split the chords and then ask for the even map. `:folded` has one message for both maps: ask for the even map, or cut the patch shorter if that's what was refused.
- A plain map without folds is returned however stretched it is, since its stretches show the loss (rule 5).
- An even map's border slides along the outline, in order, and no two of its vertices meet. On the square it has the plain map's corners, named or not, and never chooses others. On the circle it has the same rightmost vertex, and encloses at least 95% of the area that it does when spaced by length.
- The even map of the comb with teeth of 10 has a figure of at most 3.6, or 3.7 where its automatic corners fall on the four teeth at one end. A caller who wants less names the corners.
- If nothing better is found, the even map is the plain one. It's refused as `:folded` only when no map without folds was found, and its other refusals are the plain map's.
- The even map is the end of a search, so listing a patch in another order, or in units that round differently, can give other points. No border vertex slides to within about 1e-6 of the next.
- The same input always gives the same map, however busy the machine is.
- A patch that can't fit the square, for a border of three vertices or over four ears, is refused with its own reason. The mesh is never changed silently.
- The counts of a mesh that isn't a surface are those of the mesh cut apart where three faces share an edge or sheets touch at a vertex. Those places are counted too.
- A disk whose faces disagree about their front is refused.
- Lookups search by bounding boxes and compare rounded distances, with the limits that README.md gives.
- The circle's border starts at its rightmost point, with the border vertex that has the lowest index. The map covers the polygon of the border's points, so a point between that and the circle is off the map.
- A patch's *breadth* is twice its area over its border's length, or the square root of its area if that's less. A *knot* is a group of vertices that are joined by hairline edges, one of which is the short edge of a face that's 30 times as long. It's at most five such edges across.
- The square has a border vertex on each corner, and a plain map spaces each side by length on its own. Unless they're named, corners go first to ears, and then favor sharp vertices and equal sides. A knot whose edges are under 2e-4 of the breadth counts as one point, with one angle. Its corner goes to the vertex that sticks out farthest, unless an ear needs another.
- A caller may name the vertices for (0, 0), (1, 0), (1, 1) and (0, 1), and the border is then listed from the first. Any four different border vertices will do, if they're in the border's order and there's one in each ear. They're never reordered or moved, and a clockwise choice is refused, since it would flip every face (rule 1).
- Naming corners for the circle is refused, since no map could have them (rule 8).
- With corners named, the first of these faults is the one that's reported: not a disk, mixed winding, no area, the circle, a vertex that doesn't exist or isn't on the border or is named twice, the wrong order, over four ears, an ear with no corner, a folded face. So a border of three vertices is refused for one of the four names.
- Of several named vertices that are at fault, the refusal names the earliest in the caller's list. One that's named twice counts from its first mention.
- A one-sided piece is counted as one or two twists, with as many handles as are left.
- Faces are only joined by the indexes that they share. Vertices at the same position aren't merged, and a surface may pass through itself.
- A face with no area on the surface is accepted, and gets some in the map. Its least stretch is 0. An area that's under about 1e-160 of the patch's width squared counts as none, and the spacing and the weights take an edge to be at least about 1e-12 of that width. To allow that in a plain map, no border edge gets much less than a millionth of the border's length, and the weights take each angle to be at least 1e-5 radians from 0 and from a half turn. Several such faces inside one another can still squeeze one past what floats hold, and then the plain map is refused as `:folded`.
- A plain map has mean value weights, with no limit on their ratio. A knot counts as one vertex if its edges are under 1e-8 of the breadth, or under 1e-5 if the patch isn't flat at every such knot, as after rounding. Its faces get about 1e-5 to 1e-3 of the distance to its nearest neighbor. A vertex that's gone through an edge by under 1e-5 of the breadth counts as being on its own side.
- Flat coordinates are multiples of 2^-52, so a border vertex may miss the circle by up to 2^-50.
- Where several spots share a position, `to_flat` returns one of them.
- Lookups allow about 1e-12 of the patch's or the map's size beyond `within`, for rounding. `to_flat` also allows one step between floats in each coordinate that varies over the patch, which is about 1e-9 at 5,000,000. They return none for a point that isn't finite, or that's more patch widths away than a float can count. A `within` that's negative or NaN is the caller's mistake, and panics.
