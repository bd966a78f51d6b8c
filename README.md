# Fish Toward the Rim

`fishrim` makes a round design in which fish dwindle toward the border. It fits a motif into one tile of a hyperbolic disk, reflects that tile across its curved sides again and again, and writes an SVG. Tiles that print small get a plain shape in place of the detailed motif.

## Running it

    stet release -o out/fishrim

    out/fishrim -o fish.svg
    out/fishrim motifs/fish.svg --sides 7 --meet 3 --width 500 --detail 5 -o poster.svg
    out/fishrim -p 6 -q 4 --ink black --ink white --ground white --ground black > woodcut.svg
    out/fishrim carp.svg --plain simple-carp.svg -o pond.svg
    out/fishrim -p 7 -q 3 --paper ivory --plates screens

| Option | Meaning | Default |
|-|-|-|
| `MOTIF` | an SVG file to repeat | the fish in motifs/ |
| `--plain` | an SVG file traced over the motif, to be the plain shape | a shape made from the motif's outline |
| `-p`, `--sides` | sides of each tile | 5 |
| `-q`, `--meet` | tiles that meet at each corner | 4 |
| `--turn` | degrees to turn the motif clockwise in its tile | 0 |
| `--width` | printed width of the disk, in mm | 300 |
| `--detail` | tiles narrower than this many mm get a plain shape | 3 |
| `--smallest` | tiles narrower than this many mm are left out | 0.1 |
| `--ink`, `--ground` | CSS colors. Repeat them, and neighboring tiles take turns | warm fish on dark water |
| `-o`, `--out` | the file to save | standard output |
| `--plates` | a new folder to make, with a plate for each color, in place of `-o` | |
| `--paper` | the paper's color, which gets no plate | white |
| `--mirror` | flip each plate from left to right, for a block | |
| `--reduction` | make each plate black for the later plates' colors too | |

The counts are hyperbolic when (sides − 2) × (meet − 2) is more than 4. A tile's printed size is the width of the largest circle that fits inside it. The command exits with 1 for a motif or a tracing that it can't use, 2 for refused options and 3 if it can't write.

## Drawing a motif

Draw as for a woodblock: **black takes the tile's ink, and white shows its ground.** Both can be partly transparent, and other colors print as they are. Solid white carves what's beneath it, just as cutting the paths would, and an `opacity` fades a group as one picture. What shows is centered and scaled to fill the central tile, with its right-hand side toward a corner, so a motif that reaches into the tile's corners fills it best.

Only what shows decides the size, the center and the plain shape. Ink that white hides doesn't count, and nor do spikes or other parts of a path that cover nothing. Curves are drawn as short lines, so **a rim that white leaves has to be thicker than those lines stray, or it doesn't count.** Beside a circle, a 4,000th of its width is enough, such as 0.025 on a circle of radius 50. Beside most other curves it's about a 2,000th of their size, and up to a 300th at a hairpin or the end of a stroke. Between straight edges, a 100,000th is enough. A hairline with no white over it always counts.

Paths, basic shapes, groups, transforms, fills and strokes are read, and so are lengths in percent, if the file has a viewBox or a page of a fixed size. Text, images, clones, gradients, clipping, dashes, blend modes, style sheets and XML entities are refused with the line that they're on, so convert those to plain paths first.

## Drawing the plain shape yourself

Trace a simpler picture over your motif, save it as a file of its own, and pass that to `--plain`. Plain tiles then show the tracing, and nothing else changes. It's read like a motif, and keeps its holes, pieces, colors and opacities.

It gets the motif's center, scale and turn, so each point prints where the motif's point with the same coordinates does, whatever either file's page or viewBox says. Without a `MOTIF`, trace over motifs/fish.svg. The motif nearly touches its tile, so stay within it: a tracing that reaches the tile's edge is cut off just inside.

The command exits with 1 if the file is missing, if it would be refused as a motif, or if none of it would print because it's outside the tile or cut off, even if no tile is plain. It exits with 2 if `-o` would overwrite it.

## Printing one color at a time

`--plates FOLDER` makes a new folder that holds `plate-1.svg`, `plate-2.svg` and so on, and `proof.svg`, which is what `-o` would have saved. It prints a line for each plate, such as `plate-1.svg #f6e7c1`. You get the whole folder or none of it.

Each color that shows in the proof gets one plate, apart from the paper's, which has to be opaque. They go from light to dark, by 299 × red + 587 × green + 114 × blue, and in a tie the lower hex code is first. A plate is black where its color shows and white elsewhere, or gray by its share where colors mix. Its page is 30 mm wider and taller than the disk, with four registration crosses, and its number in the bottom left corner.

`--mirror` flips the plates with their numbers, but not the proof. `--reduction` is for one block that's cut further between colors: each plate is black wherever its own color or a later plate's shows, and bare paper stays white.

The command exits with 2 if anything already exists at FOLDER, if only the paper's color shows, if `--plates` comes with `-o`, or if `--paper`, `--mirror` or `--reduction` comes without it.

## Known limits

None of these gives a warning. REVIEWS.md has an example of each of the first eight.
- A page that stretches its drawing, by `preserveAspectRatio="none"`, prints unstretched.
- A `background` in the page's style is dropped, and so is white that's drawn only on it. Use a `<rect>`.
- `mask-image`, `-webkit-clip-path` and `-webkit-transform` in a style are dropped, and not refused.
- A shape that a browser hides is printed if it's inside another shape, or is hidden by `systemLanguage` or by an `xmlns` of its own.
- A scrap that's left off the page counts, and so shrinks the motif.
- A tracing that reaches the tile's edge is cut off.
- Ink that's buried under white out to the tile's edge can leave faint hairlines around the design's smaller detailed tiles. The plates don't have them.
- A stroke around a tight, smooth bend gets corners on the outside, or a spike.
- At such a bend or a very sharp corner, a stroke's outline depends on where its nodes are. So the same stroke in white, with other nodes, may leave a speck that counts. Make the white a little wider. A fill can leave one too, where its curve doubles straight back on itself.

## How sure it is

The proofs cover which tiles and colors are chosen, and when files are saved. Two jobs are only tested, for every rule below: working out a tile's size and place, and drawing what was chosen as SVG, in the design and on the plates.

**Proved**
- The check on `--sides` and `--meet` accepts counts up to 1,000 exactly when they make a hyperbolic tiling. A design is made with the counts and sizes that were asked for.
- No two tiles are recorded at the same place, and the design draws each recorded tile exactly once. That the plates do too, and that rounding never takes one tile for two or two for one, are only tested.
- No recorded tile is under `--smallest`. There's a tile at the center, and a neighbor joined to each side of every tile, unless it would be under that size. That this reaches every large enough tile is only tested.
- Size alone chooses whether a tile is detailed: it is if it's at least `--detail` wide. So no tile is plain while a smaller one is detailed. Rounding can split tiles whose size matches `--detail` to ten digits.
- Adding a tracing leaves the motif's detailed shapes exactly as they were. Where the tracing lands is only tested.
- Neighbors never get the same turn in the lists of inks and grounds. A short list starts again, so their colors can still match.
- The only change to files is one save, to `--out` or to `--plates`, after the design has been made and checked. A run that tries to save exits with 0 exactly if the save succeeded. That a failed save leaves the old file, or no part of a folder, is only tested.
- A save to `--out` happens only once the system has said that it isn't the motif's file or the tracing's. A save to `--plates` is never allowed to replace a folder, even an empty one.
- The list of plates has each color that was found to show, apart from the paper's, exactly once, from light to dark. Finding the colors, and writing a file for each, are only tested.
- A plate is chosen to be black for its own color, and with `--reduction` for the later plates' colors too, but for no other color, and never for the paper's. So the last plate to ink a color's place is its own, and a reduction never needs what an earlier plate has cut away.

**Checked on every run,** before anything is written: the tiles are joined into one piece, every completed corner has exactly the requested number of tiles, and every unfinished one has fewer. It's proved that the check can't be skipped, and that it misses no corner where tiles are joined. That every allowed design passes it is only tested.

**Only tested**
- No tile is missing or doubled, and each has the right size. That's compared with a slow model, for every pair of counts up to 12, the largest counts, and generated counts and sizes. It's also compared with the known counts of five tilings. At the finest size allowed, the written tiles are counted a second way, for the default counts in test/ and for six more pairs in slow/.
- In the SVG itself, each tile appears once, tiles neither overlap nor leave gaps, and corners have the right number of tiles. For generated counts and sizes, each tile is measured, and set against `--detail` and `--smallest` in millimeters.
- In the SVG, the central tile shows the supplied motif, centered, turned and scaled, and every other tile shows its largest neighbor's, reflected. The motif stays inside its tile, and keeps its holes, paints, opacities and order.
- A motif that's carved with white gets the size, center and plain shape of the same picture with its paths cut, and its white stays in the tile. That's compared for some curves and slivers. For generated boxes in nested groups, the size and center are compared, and the plain shape is set against what shows. NOTES.md says how far two plain shapes of one picture can differ. White that touches no color leaves the file the same, and 2,000 white strokes are drawn in seconds.
- See-through shapes and groups print in the colors that SVG's rules give, for generated boxes.
- A curve that white hides counts for nothing, wherever its nodes are. That's tried with generated curves, filled and stroked, and a few thin rims are checked to count.
- Marks and parts of paths that cover nothing don't affect the motif's size, and leave no edge in the design. That's tried with generated paths that run over their own lines and curves.
- The plain shape has the paint with the most area, for generated spots, lines, hatching and stipple at any turn. A slender motif has a plain shape too.
- A long hatching line is drawn in seconds, and so are 200 spots whose strokes are wider than they are.
- A tracing prints at the motif's points, in the colors that SVG's rules give, stays inside its tile and changes only the plain tiles. That's tried with generated boxes that fit and that spill over, and so are its plates, and that it's refused just if none of it would print.
- Neighbors take the inks and grounds in turn, and a wider or finer print only adds tiles.
- The motif is read as SVG defines it, apart from the differences in NOTES.md. The tests use hand-written files, with many spellings of each color and keyword, every length in percent and generated notes, and don't compare with another program.
- A kill, a power loss or a failing disk leaves the old design or the new one, and the motif and the tracing are recognized through a link.
- A color gets a plate just if it shows. That's compared with SVG's rules for generated boxes, and tried on shared curves, specks, hairlines and tiles that leave shapes out.
- Each plate's gray is its color's share of the proof, and with the paper's they add up to one, or in a reduction they add up from the last plate. That's measured at spots all over the disk, away from edges, for the fish and for generated motifs and colors.
- Plates have the right page, crosses and number, their tiles fit together exactly, and `--mirror` flips all of it. There's no edge between tiles that are both black or both white, or where the proof is bare, and slow/browser.py looks for hairlines and scratches in Chromium.
- A kill, a power loss, a failing disk or a second run leaves the whole folder of plates or none of it. Whatever already has its name is left alone, and a run that fails prints no list. The finest plates allowed are made in slow/.
