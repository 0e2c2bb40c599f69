# Notes

## Rules that must always hold
All but rules 7 and 9 hold of plain and even maps alike.

1. A map that I'm given has no flipped or collapsed triangle.
2. My border goes once around the target, on its outline, in the order that it has on the mesh.
3. A mesh that isn't a disk is refused, and the counts of its pieces, borders and handles are exact.
4. Each inner vertex is a positive weighted average of its neighbors.
5. A position that I convert to the other side and back comes home, but for rounding, which the stretch magnifies. A patch's *rounding* is 2e-15 of its largest coordinate, or a step between floats if that's more.
   - A spot's flat point and position are always found again, even with `within: 0.0`. They're where its face and weights say, to within 1e-15 and the rounding.
   - A position comes home to within the rounding plus 1e-15 × `scale()` × `most`, for the most stretched face that's within 1e-15 of its flat point.
   - A flat point comes home to within 1e-15 plus the rounding ÷ (`scale()` × `least`), for the least stretched face on the way. Where the surface touches itself or a face has no area, it may come to another spot with the same position.
6. The stretch that's reported for a face is what the map does to that face.
7. A patch that gets a plain map gets an even one on the same outline and with the same corners, whose overall stretch is never more.
8. In any map that I get, each vertex that I named is exactly on the corner that I named it for. Naming the ones that the package would have chosen gives exactly the same map as naming none.
9. A seam, however narrow, doesn't warp the plain map of my flat rectangular label. On its own corners, that map is just scaled, but for the least spacing that its border needs. README.md gives the limits.
10. My rectangle keeps its own corners, unless it has an ear elsewhere. No seam costs it one, and nor do errors in each coordinate of up to a millionth of its shorter side.

## Other rules
These are the ones that neither SPEC.md nor README.md gives.

- **The mesh** is never changed silently. Faces are only joined by the indexes that they share, so vertices at the same position aren't merged, and a surface may pass through itself.
- **The counts** of a mesh that isn't a surface are those of the mesh cut apart where three faces share an edge or sheets touch at a vertex. A one-sided piece is counted as one or two twists, with as many handles as are left.
- **A map** is always the same for the same input, however busy the machine is. Its flat coordinates are multiples of 2^-52.
- **On the circle,** the border vertex with the lowest index is the rightmost. The map covers the polygon of the border's points, so a point between that and the circle is off the map.
- **On the square,** a plain map spaces each side by length on its own. Unless they're named, corners go first to ears, and then favor sharp vertices and equal sides.
- **With corners named,** the first of these faults is the one that's reported: not a disk, mixed winding, no area, the circle, a vertex that doesn't exist or isn't on the border or is named twice, the wrong order, over four ears, an ear with no corner, a folded face. So a border of three vertices is refused for one of the four names. A vertex that's named twice is at fault from its first mention.
- **An even map** has the plain map's refusals, apart from `:folded`. No border vertex slides to within about 1e-6 of the next. The comb with teeth of 10 has a figure of at most 3.6, or 3.7 where its automatic corners fall on the four teeth at one end.
- **A face with no area** on the surface is accepted, and gets some in the map. Its least stretch is 0. An area that's under about 1e-160 of the patch's width squared counts as none, and the spacing and the weights take an edge to be at least about 1e-12 of that width. The weights take each angle to be at least 1e-5 radians from 0 and from a half turn, and have no limit on their ratio. Several such faces inside one another can still squeeze one past what floats hold, and then the plain map is refused as `:folded`.
- **Seams** are measured against a patch's *breadth*, which is twice its area over its border's length, or the square root of its area if that's less. A *knot* is a group of vertices that are joined by hairline edges, one of which is the short edge of a face that's 30 times as long. It's at most five such edges across.
  - When corners are chosen, a knot whose edges are under 2e-4 of the breadth counts as one point, with one angle. Its corner goes to the vertex that sticks out farthest, unless an ear needs another.
  - In a plain map's weights, a knot counts as one vertex if its edges are under 1e-8 of the breadth, or under 1e-5 if the patch isn't flat at every such knot, as after rounding. Its faces get about 1e-5 to 1e-3 of the distance to its nearest neighbor. A vertex that's gone through an edge by under 1e-5 of the breadth counts as being on its own side.
- **Lookups** allow about 1e-12 of the patch's or the map's size beyond `within`, for rounding. `to_flat` also allows one step between floats in each coordinate that varies over the patch, which is about 1e-9 at 5,000,000. Where several spots share a position, it returns one of them. Both return none for a point that isn't finite, or that's more patch widths away than a float can count. A `within` that's negative or NaN is the caller's mistake, and panics.
