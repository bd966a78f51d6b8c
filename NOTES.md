# Notes

## Open questions
- **Should white carve the motif's outline?** Here white is painted over the ink, and all that was drawn counts toward the motif's size and center. So a crescent that's made by putting a white disk over a black one prints small and off center, and its plain shape is the whole black disk. The alternative is to go by only the ink that still shows, which means cutting the white out of the shapes beneath. An editor's Difference command does that today.

## Rules that must always hold
1. Counts that can't tile the hyperbolic disk are refused, and counts that can are drawn, up to the limit below.
2. No tile is drawn twice, however many routes reach it.
3. Every completed corner has exactly the number of tiles that I asked for.
4. Printed size alone decides whether a tile gets the detailed motif, a plain shape or nothing. No tile that's large enough is missing.
5. My motif bends with its tile and stays inside it.
6. A run that fails leaves my files as they were, and no run overwrites my motif.

## Other rules that a user would notice
- Each count is at most 1,000, and the print is at most 1,000,000 times as wide as its smallest tile. Anything beyond is refused, with a message that says so.
- With an odd count at a corner, routes to a tile can disagree about which way it faces, and it mirrors its largest neighbor. With an even count, all routes agree.
- A tile of exactly `--detail` is detailed, and one of exactly `--smallest` is drawn, going by its size as it's worked out. Rounding may split a tie when a size is given to ten digits: `--detail 50.25784417496174` gives detail to four of five equal tiles. If even the central tile is under `--smallest`, the run is refused.
- A wider or finer print only adds tiles. Those that were there keep their colors and face the same way.
- Neighbors get different shades: two in all when an even number of tiles meet, and three or four otherwise. With fewer inks or grounds than shades, the list starts again, so some neighbors match.
- A ground has to be opaque. The first one also fills the rim, beyond the smallest tiles.
- A length in percent is a share of the viewBox, or if there's no valid one, of the page's width and height. It's refused, with its line, if a side that it depends on is missing or is itself in percent.
- The page crops nothing, so what's drawn off it counts. Points and straight lines that cover nothing are dropped.
- White with no ink or color beneath it, such as a page background, changes nothing in the file.
- The motif is centered by the smallest circle around it, and is 96% of the size that would touch the tile's edge.
- A motif is read more loosely than in a browser: names may be in capitals, a semicolon ends a style's declaration even inside quotes, and `systemLanguage` and a plain `xmlns` are ignored. Where a stroked curve comes to a cusp, it gets the stroke's join, which may not be round.
- Well-formed notes in `metadata`, `title` or `desc` never change how the rest is read. A `<style>` there that holds CSS rules isn't a note, since a browser obeys it, so it's refused like any style sheet.
- An `opacity` fades a group as one picture, and likewise a shape with its stroke. Solid white in such a group carves the group's own shapes, and only veils those beneath it.
- The plain shape is the motif's outermost outline as seen from its center, without holes, in the paint that shows most. It's as opaque as the motif is on average.
- The SVG holds only filled outlines, with one group for each tile, whose class is `detailed` or `plain`, and inner groups where several shapes fade together. Its coordinates are rounded to a 40,000th of the width, or a 20th of the smallest tile if that's less. A shape that's thinner than that in its tile is left out.
