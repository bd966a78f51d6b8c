# Fish Toward the Rim

`fishrim` makes a round design in which fish dwindle toward the border. It fits a motif into one tile of a hyperbolic disk, reflects that tile across its curved sides again and again, and writes an SVG. Tiles that print small get a plain shape in place of the detailed motif.

## Running it

    stet release -o out/fishrim

    out/fishrim -o fish.svg
    out/fishrim motifs/fish.svg --sides 7 --meet 3 --width 500 --detail 5 -o poster.svg
    out/fishrim -p 6 -q 4 --ink black --ink white --ground white --ground black > woodcut.svg

| Option | Meaning | Default |
|-|-|-|
| `MOTIF` | an SVG file to repeat | the fish in motifs/ |
| `-p`, `--sides` | sides of each tile | 5 |
| `-q`, `--meet` | tiles that meet at each corner | 4 |
| `--turn` | degrees to turn the motif clockwise in its tile | 0 |
| `--width` | printed width of the disk, in mm | 300 |
| `--detail` | tiles narrower than this many mm get a plain shape | 3 |
| `--smallest` | tiles narrower than this many mm are left out | 0.1 |
| `--ink`, `--ground` | CSS colors. Repeat them, and neighboring tiles take turns | warm fish on dark water |
| `-o`, `--out` | the file to save | standard output |

The counts are hyperbolic when (sides − 2) × (meet − 2) is more than 4. A tile's printed size is the width of the largest circle that fits inside it. The command exits with 1 for a motif that it can't use, 2 for refused options and 3 if it can't write.

## Drawing a motif

Draw as for a woodblock: **black takes the tile's ink, and white shows its ground.** Other colors print as they are. The drawing is centered and scaled to fill the central tile, with its right-hand side toward a corner, so a motif that reaches into the tile's corners fills it best.

Paths, basic shapes, groups, transforms, fills and strokes are read. Text, images, clones, gradients, clipping, dashes and style sheets are refused with the line that they're on, so convert those to plain paths first.

## How sure it is

**Proved**
- Counts up to 1,000 are accepted exactly when they make a hyperbolic tiling.
- The record of tiles never holds two at the same place, and turns a tile away only when its place is taken. A place is a cell of a fine grid and the cells that touch it. Working out a tile's cell, which takes floating point, is only tested.
- The choice of detail is one threshold on a tile's size, so no tile is plain while a smaller one is detailed. Measuring the size, converting it from millimeters and drawing what was chosen are only tested.

**Checked on every run,** before anything is written: every completed corner has exactly the requested number of tiles, and every unfinished one has fewer.

**Only tested**
- No tile is missing or doubled, compared with a slow model and with the known counts of five tilings.
- In the SVG itself, each tile appears once, tiles neither overlap nor leave gaps, and corners have the right number of tiles.
- The motif is read as SVG defines it, bends with its tile and stays inside it.
- A failed run leaves the old output as it was, and the motif is never overwritten.
