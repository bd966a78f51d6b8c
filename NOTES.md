# Notes

## Open questions
None.

## Rules that must always hold
1. Counts that can't tile the hyperbolic disk are refused, and counts that can are drawn, up to the limit below.
2. No tile is drawn twice, however many routes reach it.
3. Every completed corner has exactly the number of tiles that I asked for.
4. Printed size alone decides whether a tile gets the detailed motif, a plain shape or nothing. No tile that's large enough is missing.
5. My motif and my tracing bend with their tile, and nothing of them, white included, shows outside that tile.
6. A run that fails leaves my files as they were, and no run overwrites my motif or my tracing.
7. Only what shows decides my motif's size, center and plain shape, however its paths are built. Two drawings that show the same picture get the same size and center, to within a hair, and plain shapes that are as close as is said below, whether I carved with white or cut the paths.
8. My motif and my tracing print as a browser shows them, in the tile's ink and ground, apart from the differences below and README.md's known limits, or else they're refused.
9. Printed in order on my paper, the plates make the proof. Without `--reduction`, their shares and the bare paper's add up to one at every spot of the disk.
10. All the plates of a run line up exactly.
11. I get the whole folder of plates or none of it, and files that I already had never change.
12. `--plain` changes only what's drawn in the plain tiles. The same tiles are plain as without it, and every detailed tile is exactly the same.
13. A point of my tracing prints where my motif's point with the same coordinates does, unless it's cut off to keep rule 5.
14. Wherever the disk is bare paper in the proof, every plate is clean.

## Other rules that a user would notice
- Each count is at most 1,000, and the print is at most 1,000,000 times as wide as its smallest tile. Anything beyond is refused, with a message that says so.
- With an odd count at a corner, routes to a tile can disagree about which way it faces, and it mirrors its largest neighbor. With an even count, all routes agree.
- A tile of exactly `--detail` is detailed, and one of exactly `--smallest` is drawn, going by its size as it's worked out. Rounding may split a tie when a size is given to ten digits: `--detail 50.25784417496174` gives detail to four of five equal tiles. If even the central tile is under `--smallest`, the run is refused.
- A wider or finer print only adds tiles. Those that were there keep their colors and face the same way.
- Neighbors get different shades: two in all when an even number of tiles meet, and three or four otherwise. With fewer inks or grounds than shades, the list starts again, so some neighbors match.
- A ground has to be opaque. The first one also fills the rim, beyond the smallest tiles.
- A length in percent is a share of the viewBox, or if there's no valid one, of the page's width and height. It's refused, with its line, if a side that it depends on is missing or is itself in percent.
- The page crops nothing, so what's drawn off it counts. Points and straight lines that cover nothing are dropped, and so are the parts of a path that cancel each other, such as a spike.
- Two edges of one path cancel if they're within a 200,000th of their length, or for curves a 20,000th of the smaller outline's size. Curves that only graze each other, as at a slender tip, are left as they are.
- White with no ink or color beneath it, such as a page background, changes nothing in the file.
- Only what shows counts toward the motif's center, size and plain shape. A spot shows if any ink or color can be seen there, however faintly, so see-through white hides nothing. A motif that white hides completely is refused as drawing nothing.
- A sliver that's too thin to count (README.md says how thin) still prints, unless it's all that shows of its shape. A thin tip of something thicker does count, if it's under a quarter of its outline's size in length.
- White is painted over the ink in the ground's color. White and hidden ink are cut off just inside the tile's edge, and a thin frame in the ground's color covers any cut in the ink.
- What shows is centered by the smallest circle around it, and is 96% of the size that would touch the tile's edge.
- A motif is read more loosely than in a browser: names may be in capitals, a semicolon ends a style's declaration even inside quotes, and `systemLanguage` and a plain `xmlns` are ignored. Where a stroked curve comes to a cusp, it gets the stroke's join, which may not be round.
- Well-formed notes in `metadata`, `title` or `desc` never change how the rest is read. A `<style>` there that holds CSS rules isn't a note, since a browser obeys it, so it's refused like any style sheet.
- An `opacity` fades a group as one picture, and likewise a shape with its stroke. Solid white in such a group carves the group's own shapes, and only veils those beneath it.
- A tracing is never moved or shrunk to fit. If what shows of it is within 99.5% of the way to the tile's edge, it prints whole. If not, it's cut off all around at 96.5%, by the same thin frame, so the ground shows in every tile.
- A length in percent in a tracing is a share of that file's own viewBox or page.
- Without `--plain`, the plain shape is the motif's outermost outline as seen from its center, without holes, in the paint that has the most area showing. If two are within a tenth of each other, it may be either. It's as opaque as the motif is on average.
- The center is found to about a 500th of the radius, and leans toward the point where the first shape starts. So two drawings of one picture that start at different points, or are divided into shapes differently, can get plain shapes whose corners differ by a few percent of the radius, or by more where an edge points straight at the center. That's close enough.
- The SVG holds only filled outlines, with one group for each tile, whose class is `detailed` or `plain`, and inner groups where several shapes fade together. Its coordinates are rounded to a 40,000th of the width, or a 20th of the smallest tile if that's less. A shape that's thinner than that in its tile is left out.
- Each color that shows in the proof gets one plate, unless it's the paper's. A color that's fully transparent, or whose shapes are all left out as too thin, doesn't show.
- A color that's otherwise hidden by solid shapes doesn't show in a sliver beside them that's thinner than a 4,000th of the motif's radius. That's about as far as a curve's short lines stray from it.
- Thin shapes that hide a color may be left out of small tiles, and then it shows there, and gets a plate. That's judged in the largest and the smallest tile of each shade, within each doubling of size.
- Where two tiles meet and both are white on a plate, or both are black, a browser shows no hairline between them. For that, ink that's buried under white is cut back on the plates, to near what shows.
- A plate's number is 2.5 mm from the left and bottom edges. Its digits are made narrower if they would otherwise come within 1 mm of the bottom cross.
- Anything at the folder's name, even a broken link, is refused. A run that's killed may leave a hidden `.partial-tree-of-FOLDER` beside it, which the next run to that folder removes. A run whose folder is still being written by another exits with 3.
- The list is printed once the folder is saved. If it can't be printed, the folder stays, the run says so on standard error, and it exits with 0.
