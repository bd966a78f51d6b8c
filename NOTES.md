# Notes

## Open questions
None.

## Rules that must always hold
1. Counts that can't tile the hyperbolic disk are refused, and counts that can are drawn, up to README.md's limits.
2. No tile is drawn twice, however many routes reach it.
3. Every completed corner has exactly the number of tiles that I asked for.
4. Printed size alone decides whether a tile gets the detailed motif, a plain shape or nothing. No tile that's large enough is missing.
5. My motif and my tracing bend with their tile, and nothing of them, white included, shows outside that tile.
6. A run that fails leaves my files as they were, and I get the whole folder of plates or none of it. The only file of mine that a run ever changes is the one that `-o` names, and that's never my motif or my tracing.
7. Only what shows decides my motif's size, center and plain shape, however its paths are built. Two drawings that show the same picture get the same size and center, to within a hair, and plain shapes that are as close as is said below, whether I carved with white or cut the paths.
8. My motif and my tracing print as a browser shows them, in the tile's ink and ground, apart from the differences below and README.md's known limits, or else they're refused.
9. The plates of a run line up exactly, and printed in order on my paper they make the proof, so every plate is clean wherever the disk is bare paper. Without `--reduction`, their shares and the bare paper's add up to one at every spot of the disk.
10. `--plain` changes only what's drawn in the plain tiles, and never which tiles those are. A point of my tracing prints where my motif's point with the same coordinates does, unless it's cut off to keep rule 5.

## Other rules that a user would notice

### Tiles and their colors
- With an odd count at a corner, routes to a tile can disagree about which way it faces, and it mirrors its largest neighbor. With an even count, all routes agree.
- A tile of exactly `--detail` is detailed, and one of exactly `--smallest` is drawn, going by its size as it's worked out. Rounding may split a tie when a size is given to ten digits: `--detail 50.25784417496174` gives detail to four of five equal tiles. If even the central tile is under `--smallest`, the run is refused.
- A wider or finer print only adds tiles. Those that were there keep their colors and face the same way.
- Neighbors get different shades, and each shade takes the next ink and ground. An even count at a corner gives two shades. An odd count gives three or four, or only two if the tiles stop before any corner is completed, as with `-p 101 -q 101`. With fewer inks or grounds than shades, the list starts again, so some neighbors match.
- A ground has to be opaque. The first one also fills the rim, beyond the smallest tiles.

### Reading a motif or a tracing
- A length in percent is a share of that file's own viewBox, or if there's no valid one, of its page's width and height. It's refused, with its line, if a side that it depends on is missing or is itself in percent.
- A file is read more loosely than in a browser: names may be in capitals, and a semicolon ends a style's declaration even inside quotes. Where a stroked curve comes to a cusp, it gets the stroke's join, which may not be round.
- Well-formed notes in `metadata`, `title` or `desc` never change how the rest is read. A `<style>` there that holds CSS rules isn't a note, since a browser obeys it, so it's refused like any style sheet.
- A shape with its stroke fades as one picture, as a group does. Solid white in a see-through group carves the group's own shapes, and only veils those beneath it.

### What shows
- A spot shows if any ink or color can be seen there, however faintly, so see-through white hides nothing. A motif that white hides completely is refused as drawing nothing.
- Points and straight lines that cover nothing aren't printed, and nor are the parts of a path that cancel each other. Two edges of one path cancel if they're within a 200,000th of their length, or for curves a 20,000th of the smaller outline's size. Curves that only graze each other, as at a slender tip, are left as they are.
- White with no ink or color beneath it, such as a page background, changes nothing in the file.
- A sliver that's too thin to count (README.md says how thin) still prints, unless it's all that shows of its shape. A thin tip of something thicker does count, if it's under a quarter of its outline's size in length.

### Fitting the tile
- What shows is centered by the smallest circle around it, and is 96% of the size that would touch the tile's edge.
- White is painted over the ink in the ground's color. White and hidden ink are cut off just inside the tile's edge, and a thin frame in the ground's color covers any cut in the ink.
- A tracing prints whole if what shows of it is within 99.5% of the way to the tile's edge. If not, it's cut off all around at 96.5%, by the same thin frame, so the ground shows in every tile.
- Without `--plain`, the plain shape is the motif's outermost outline as seen from its center, without holes, in the paint that has the most area showing. If two are within a tenth of each other, it may be either. It's as opaque as the motif is on average.
- The center is found to about a 500th of the radius, and leans toward the point where the first shape starts. So two drawings of one picture that start at different points, or are divided into shapes differently, can get plain shapes whose corners differ by a few percent of the radius, or by more where an edge points straight at the center.

### The design and its plates
- The SVG holds only filled outlines, with one group for each tile, whose class is `detailed` or `plain`, and inner groups where several shapes fade together. Its coordinates are rounded to a 40,000th of the width, or a 20th of the smallest tile if that's less. A shape that's thinner than that in its tile is left out.
- A color gets no plate if it's fully transparent, if its shapes are all left out as too thin, or if solid shapes hide all of it but slivers that are thinner than a 4,000th of the motif's radius.
- Thin shapes that hide a color may be left out of small tiles, and then it shows there, and gets a plate. That's judged in the largest and the smallest tile of each shade, within each doubling of size.
- Where two tiles meet and both are white on a plate, or both are black, a browser shows no hairline between them. For that, ink that's buried under white is cut back on the plates, to near what shows.
- A plate's number is 2.5 mm from the left and bottom edges. Its digits are made narrower if they would otherwise come within 1 mm of the bottom cross.
- A run that's killed may leave a hidden `.partial-tree-of-FOLDER` beside the folder of plates, which the next run to that folder removes. A run whose folder is still being written by another exits with 3.
- The list of plates is printed once the folder is saved. If it can't be printed, the folder stays, the run says so on standard error, and it exits with 0.
