# Notes

## Open questions
- **Should the square flatten a patch with many long fingers, like a comb or a hand?** A finger that gets no corner lies along one side, and thins over 20 times for each width of its length, even if the patch is flat. At 5 widths it's accepted with a stretch of about 5e8, and at about 10 it's refused as `:folded`. The circle takes both. The alternative is to solve again with weights that even out the stretch, which could help the tubes below too, at the cost of angles and time.
- **What should the square do with a patch that can't fit it?** A border of three vertices can't reach four corners, and a part that an inner edge cuts off from the rest (an ear) collapses unless it gets a corner. The spec doesn't say. Such a patch is refused with its own reason, and the mesh is never changed silently: the caller can remove the ears with `split_chords`.
- **What are the counts of a mesh that isn't a surface?** Borders and handles have no usual meaning where three faces share an edge, or sheets touch at a vertex. The counts are those of the mesh cut apart at those places, and the places are counted too.
- **Is a disk whose faces disagree about their front acceptable?** It's refused, since some of its faces would come out flipped.
- **Is it acceptable to refuse a disk that's a very long, thin tube?** Averaging shrinks a closed tube about 2.7 times for each radius of its length, so past some 35 radii (under 33 with 128 vertices around) its end is too small for 64-bit floats. The spec only allows success without a collapse, so that's refused as `:folded`.
- **Should a tube that only just fits be refused too?** Near its end, a face is only a few steps of the flat coordinates wide. A position comes home to within 1e-11 radii on a tube that's 10 radii long, 0.005 at 30, and half a radius at 35. It's accepted, since nothing is folded and its stretches show the loss (rule 5).
- **Do lookups have to be fast among many long slivers, or exact from very far away?** They search by bounding boxes and compare rounded distances, with the limits that README.md gives. Lifting either would take a search of the package's own.

## Rules that must always hold
1. A map that I'm given has no flipped or collapsed triangle.
2. My border goes once around the target, on its outline, in the order that it has on the mesh.
3. A mesh that isn't a disk is refused, and the counts of its pieces, borders and handles are exact.
4. Each inner vertex is a positive weighted average of its neighbors.
5. A position that I convert to the other side and back comes home, but for rounding, which the stretch magnifies. A patch's *rounding* is 2e-15 of its largest coordinate, or a step between floats if that's more.
   - A spot's flat point and position are always found again, even with `within: 0.0`. They're where its face and weights say, to within 1e-15 and the rounding.
   - A position comes home to within the rounding plus 1e-15 × `scale()` × `most`, for the most stretched face that's within 1e-15 of its flat point.
   - A flat point comes home to within 1e-15 plus the rounding ÷ (`scale()` × `least`), for the least stretched face on the way. Where the surface touches itself or a face has no area, it may come to another spot with the same position.
6. The stretch that's reported for a face is what the map does to that face.

## Other rules
- The circle's border starts at its rightmost point, with the border vertex that has the lowest index. The map covers the polygon of the border's points, so a point between that and the circle is off the map.
- The square has a border vertex on each corner, and each side is spaced by length on its own. Corners go first to ears, and then favor sharp vertices and equal sides. Vertices that are joined by edges of no length count as one point, with one angle. A rectangle keeps its own corners, unless it has an ear elsewhere.
- A one-sided piece is counted as one or two twists, with as many handles as are left.
- Faces are only joined by the indexes that they share. Vertices at the same position aren't merged, and a surface may pass through itself.
- A face with no area on the surface is accepted, and gets some in the map. Its least stretch is 0. An area that's under about 1e-160 of the patch's width squared counts as none, and the spacing and the weights take an edge to be at least about 1e-12 of that width. To allow that, no border edge gets much less than a millionth of the border's length, the weights take each angle to be at least 1e-5 radians from 0 and from a half turn, and no neighbor has less than a millionth of the largest weight at its vertex.
- Flat coordinates are multiples of 2^-52, so a border vertex may miss the circle by up to 2^-50.
- Where several spots share a position, `to_flat` returns one of them.
- Lookups allow about 1e-12 of the patch's or the map's size beyond `within`, for rounding. `to_flat` also allows one step between floats in each coordinate that varies over the patch, which is about 1e-9 at 5,000,000. They return none for a point that isn't finite, or that's more patch widths away than a float can count. A `within` that's negative or NaN is the caller's mistake, and panics.
