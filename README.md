# Fish Toward the Rim

`fishrim` is a command for a printmaker who wants a round design in which fish dwindle endlessly toward the border. It writes the design as an SVG file, or as one plate for each color.

- The **motif** is the picture that's repeated. You can supply your own as an SVG file, or use the built-in fish.
- A **tile** is one of the cells that the disk is divided into, and it holds one copy of the motif. The command reflects the central tile across its curved sides again and again, so the tiles bend and shrink toward the rim. That's called a hyperbolic tiling.
- A tile's **ground** is its background color, and its **ink** is the color that the motif is drawn in.
- A **plain shape** is a simple outline that takes the motif's place in tiles that are too small to print its detail.

## Running it

From the top of a checkout, build the command, and then make a design with the built-in fish. The build runs the proofs and tests too, so it takes a few minutes.

    stet release -o out/fishrim
    out/fishrim -o fish.svg

Open fish.svg in a browser to see it. The next command names a motif's file, and makes a larger print with seven-sided tiles. The one after it makes a design in black and white.

    out/fishrim motifs/fish.svg --sides 7 --meet 3 --width 500 --detail 5 -o poster.svg
    out/fishrim -p 6 -q 4 --ink black --ink white --ground white --ground black > woodcut.svg

| Option | Meaning | Default |
|-|-|-|
| `MOTIF` | an SVG file to repeat | the fish in motifs/ |
| `--plain` | an SVG file traced over the motif, to be the plain shape | a shape made from the motif's outline |
| `-p`, `--sides` | sides of each tile | 5 |
| `-q`, `--meet` | tiles that meet at each corner | 4 |
| `--turn` | degrees to turn the motif clockwise in its tile | 0 |
| `--width` | printed width of the disk, in mm | 300 |
| `--detail` | tiles narrower than this many mm get a plain shape | 3 |
| `--smallest` | tiles narrower than this many mm are left out | 0.1 |
| `--ink`, `--ground` | CSS colors. Repeat them, and neighboring tiles take turns | warm fish on dark water |
| `-o`, `--out` | the file to save | standard output |
| `--plates` | a new folder to make, with a plate for each color, in place of `-o` | |
| `--paper` | the paper's color, which gets no plate | white |
| `--mirror` | flip each plate from left to right, for a block | |
| `--reduction` | make each plate black for the later plates' colors too | |

The two counts make a hyperbolic tiling when (sides − 2) × (meet − 2) is more than 4, and other counts are refused. So is a count above 1,000, or a `--width` that's more than 1,000,000 times `--smallest`. A tile's printed size is the width of the largest circle that fits inside it.

The command exits with 1 if it can't use a file that you drew, with 2 if it refuses the options, and with 3 if it can't write.

## Drawing a motif

Draw as for a woodblock: **black takes the tile's ink, and white shows its ground.** Both can be partly transparent, and other colors print as they are. Solid white carves what's beneath it, just as cutting the paths would, and an `opacity` fades a group as one picture. What shows is centered and scaled to fill the central tile, with its right-hand side toward a corner, so a motif that reaches into the tile's corners fills it best.

Only what shows decides the size, the center and the plain shape. Ink that white hides doesn't count, and nor do spikes or other parts of a path that cover nothing. Curves are drawn as short lines, so **a rim that white leaves has to be thicker than those lines stray, or it doesn't count.** Beside a circle, a 4,000th of its width is enough, such as 0.025 on a circle of radius 50. Beside most other curves it's about a 2,000th of their size, and up to a 300th at a hairpin or the end of a stroke. Between straight edges, a 100,000th is enough. A hairline with no white over it always counts.

Paths, basic shapes, groups, transforms, fills and strokes are read, and so are lengths in percent, if the file has a viewBox or a page of a fixed size. Text, images, clones, gradients, clipping, dashes, blend modes, style sheets and XML entities are refused with the line that they're on, so convert those to plain paths first.

## Drawing the plain shape yourself

Trace a simpler picture over your motif, save it as a file of its own, and pass that **tracing** to `--plain`. Plain tiles then show the tracing, and nothing else changes. It's read like a motif, and keeps its holes, pieces, colors and opacities. Without a `MOTIF`, trace over motifs/fish.svg. These commands trace that fish's body as an oval.

    echo '<svg><ellipse cx="25" rx="40" ry="25"/></svg>' > oval.svg
    out/fishrim --plain oval.svg --detail 20 -o pond.svg

A tracing gets the motif's center, scale and turn, so each point prints where the motif's point with the same coordinates does, whatever either file's page or viewBox says. It's never moved or shrunk to fit. The motif nearly touches its tile, so stay within it.

The command exits with 1 if the tracing's file is missing, if it would be refused as a motif, or if none of it would print because it's outside the tile or cut off, even if no tile is plain. It exits with 2 if `-o` would overwrite it.

## Printing one color at a time

A **plate** is a black and white picture of where one color goes, from which you make a screen or a block. This command makes the plates for ivory paper.

    out/fishrim -p 7 -q 3 --paper ivory --plates screens

`--plates` makes a new folder that holds `plate-1.svg`, `plate-2.svg` and so on, and `proof.svg`, which is the design that `-o` would have saved. It prints a line for each plate, such as `plate-1.svg #f6e7c1`. You get the whole folder or none of it.

Each color that shows in the proof gets one plate, apart from the paper's, which has to be opaque. They go from light to dark, by 299 × red + 587 × green + 114 × blue, and in a tie the lower hex code is first. A plate is black where its color shows and white elsewhere, or gray by its share where colors mix. Its page is 30 mm wider and taller than the disk, with four registration crosses, and its number in the bottom left corner.

`--mirror` flips the plates with their numbers, but not the proof. `--reduction` is for one block that's cut further between colors: each plate is black wherever its own color or a later plate's shows, and bare paper stays white.

The command exits with 2 if anything already has the folder's name, even a broken link, if only the paper's color shows, if `--plates` comes with `-o`, or if `--paper`, `--mirror` or `--reduction` comes without it.

## Known limits

None of these gives a warning.
- A page that stretches its drawing, by `preserveAspectRatio="none"`, prints unstretched. A circle that a browser shows as an oval is still a circle.
- A `background` in the page's style is dropped, and so is white that's drawn only on it. Of a white fish on a black background, only its black eye prints. Use a `<rect>`.
- `mask-image`, `-webkit-clip-path` and `-webkit-transform` in a style are dropped, and not refused.
- A shape that a browser hides is printed if it's inside another shape, as in `<rect …><circle …/></rect>`, or is hidden by `systemLanguage` or by an `xmlns` of its own.
- The page crops nothing, so a scrap that's left off it counts, and shrinks the motif. If a disk fills a page that's 100 wide, a dot at x = 500 leaves it about a fifth of its size.
- A tracing that reaches the tile's edge is cut off just inside. Over a circle of radius 50, a traced circle of 51.5 prints whole, and one of 51.9 is cut.
- Ink that's buried under white out to the tile's edge can leave faint hairlines around the design's smaller detailed tiles. A disk with a white rectangle over all but its bottom fifth does that. The plates don't have them.
- A stroke around a tight, smooth bend gets corners on the outside, or a spike. At a width of 6, the narrow U of `M0 0C0 60 4 60 4 0` comes to a point.
- At such a bend or a very sharp corner, a stroke's outline depends on where its nodes are. So the same stroke in white, with other nodes, may leave a speck that counts. Make the white a little wider. A fill can leave one too, where its curve doubles straight back on itself.

## How sure it is

The proofs cover which tiles and colors are chosen, and when files are saved. Working out a tile's size and place, and drawing what was chosen, are only tested, and every rule below relies on them.

**These are proved.**
- Counts up to 1,000 pass the check just if they make a hyperbolic tiling, and a design has the counts and sizes that were asked for.
- No two tiles are recorded at one place, and the design draws each recorded tile once. None is under `--smallest`. There's one at the center, and one across every side of each, unless it would be too small.
- Size alone chooses whether a tile is detailed, and adding a tracing leaves the detailed motif as it was.
- Neighbors never take the same turn in the lists of colors, though a short list can still give them the same color.
- The only change to files is one save, after the design has been made and checked, and the run then exits with 0 just if that succeeded. It never saves a design over a file that the system says is the motif or the tracing, and never asks to replace a folder.
- The list of plates has each color that was found to show, apart from the paper's, once and from light to dark. A plate is chosen to be black just for its own color, and with `--reduction` for the later ones.

**The corners are checked on every run,** before anything is written: the tiles form one piece, a completed corner has exactly the requested number, and an unfinished one has fewer. It's proved that the check can't be skipped, and misses no corner where tiles are joined. That every allowed design passes it is only tested.

**The rest is only tested,** mostly on generated inputs, against slow models and by reading back the SVG.
- Every tile that's large enough appears once, at the right size, with no gaps or overlaps, even at the largest counts and the finest size.
- A motif or a tracing is read as SVG defines it, lands in the right place, and stays inside its tile. The tests don't compare that reading with another program's.
- Only what shows decides the motif's size, center and plain shape, and heavy hatching is drawn in seconds.
- A color gets a plate just if it shows, and the plates line up and make the proof, without hairlines.
- A kill, a power loss or a failing disk leaves the old design or the new one, and the whole folder of plates or none.

To check all that, run `stet prove --thorough` and `stet test --thorough --scripts`. The scripts in slow/ take longer, and are run by hand.

## Finding your way in the code

src/main.stet is the command. src/svg/ reads a drawing, picture.stet finds what shows of it, and motif.stet fits that to the central tile. tiling.stet finds the other tiles, and drawing.stet and plates.stet write the files. The rule for how thin a rim can be is in sliver.stet.

A module's tests are beside it. Those that run the whole command are in src/main.tests and src/scenes/, which has a file for each subject. The models that they're checked against are model.tests, printed.tests, sketch.tests and test/census.py, which are kept apart from the code on purpose.
