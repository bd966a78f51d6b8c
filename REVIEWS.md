# Reviews

## 2027-01-07, of commit 86fe07f

### What I tried
- About 350 hand-written and random drawings, as tracings, against Chromium's picture of the same file.
- 160 random pairs of a motif and a tracing, with counts up to 1,000, turns, see-through inks, papers and `--reduction`. None panicked, and no detailed tile changed. For the 148 that had something to print, I put the plates back together in Chromium and compared them with the proof.
- Extreme sizes and turns, 2,000 dots, a design as its own motif and tracing, a file cut short, `-o` onto the tracing through links, a killed run, and two runs to one folder. These were all fine, and the slowest took 26 s.

### Bugs, worst first
Each drawing goes inside `<svg xmlns="http://www.w3.org/2000/svg">`, unless it has its own.

**1. The plain shape can take the color of a small eye, which puts a band of that color around the print.**

    <rect width="80" height="50" fill="none" stroke="black" stroke-width="2"/>
    <circle cx="60" cy="17" r="3" fill="red"/>

- Run: `fishrim motif.svg`
- Right: plain tiles are in the tile's ink. NOTES.md and README.md say that the plain shape has the paint that shows most, and 95% of what shows is black.
- Seen: all 7,830 plain shapes are solid `#ff0000`. With `--turn 10`, the same motif's plain shape is in ink.
- A mostly solid motif does it too: `<circle r="50"/>`, with a white line 1 wide across it at each y of -48, -44, … 48, and then `<circle cx="28" cy="-12" r="3" fill="red"/>`. Over 99% of what shows is black, and the plain shape is red.

**2. Plates have stray hairlines where the proof is bare, if white cuts a gap in an outline.**

    <circle r="50" fill="none" stroke="black" stroke-width="6"/>
    <rect x="20" y="-30" width="50" height="60" fill="white"/>

- Run: `fishrim motif.svg --ink black --ground white --smallest 3 --plates out`
- Right: plate-1.svg is white inside each C, as proof.svg is (rule 9).
- Seen: in Chromium, faint straight scratches, several mm long, cross the empty middle of many of the Cs. With the disk 3,000 pixels wide, about 2,500 pixels are gray, up to 23% black, where the proof is pure white for 4 pixels around. A C that's drawn as an open arc has none. A tracing that's cut off at the tile's edge got such a line too.

**3. A page that stretches its drawing is printed unstretched, with no warning.**

    <svg xmlns="http://www.w3.org/2000/svg" width="300" height="100" viewBox="0 0 100 100"
         preserveAspectRatio="none"><circle cx="50" cy="50" r="50"/></svg>

- Run: `fishrim motif.svg --smallest 20`
- Right: an ellipse three times as wide as it's tall, as Chromium shows, or else a refusal (rule 8). NOTES.md doesn't list this difference.
- Seen: exit 0, and byte for byte the design of a plain circle.

**4. A stroke around a tight, smooth bend gets corners, or a spike.**

    <path d="M0 0C0 60 4 60 4 0" fill="none" stroke="black" stroke-width="6"/>

- Run: `fishrim motif.svg --smallest 90`
- Right: the bottom of the U is round, as in Chromium (rule 8). NOTES.md excuses a cusp, and this curve has none.
- Seen: it comes to a point, with flat facets on both sides. `M16 49Q28 14 14 54` at width 7 is round in Chromium too, and prints with a spike that's longer than the stroke is wide.

**5. Some masks, clips and transforms in a style are dropped, and not refused.** These are rare in an editor's files.

    <rect width="50" height="50" style="mask-image:linear-gradient(black,transparent)"/>

- Run: `fishrim motif.svg --smallest 90`
- Right: a refusal, as for `mask`, since Chromium fades the square out (rule 8).
- Seen: exit 0, and a solid square. It's also a whole, upright square with `-webkit-clip-path:circle(30%)` or `-webkit-transform:rotate(30deg)`, both of which Chromium obeys.

### Known gaps, for the owner to decide
NOTES.md names each of these. I tried them, and each exits with 0 and no warning.
- **A tracing that misses the tile leaves the plain tiles bare.** `<ellipse cx="400" cy="560" rx="60" ry="40"/>` with the built-in fish does that. It's an easy slip, since the fish is centered on (0, 0) and an editor's new page isn't. Should it be refused, or warned of?
- **A tracing that reaches the tile's edge is cut off silently.** Over `<circle r="50"/>`, a traced circle of radius 51.5 prints whole, and one of 51.9 is cut. So a hand that strays by 4% is enough. Should the run say so?
- **A spike with no area shrinks the motif.** `M0 0H10H100H10V10H0Z` looks like a square, and prints at a seventh of the square's size, off to one side.
- **A shape that a browser hides is printed,** if it's hidden by `systemLanguage="xx"` or by an `xmlns` of its own.

## 2027-01-07, of commit e173133

The bugs above are still open, and aren't repeated here.

### What I tried
- 400 random motifs of overlapping ink, colors and white, for their size, their center, their list of plates and each plate's black, against Chromium. And about 100 hand-written ones: fat strokes, outlines that cancel, and white that follows or touches the ink's curve.
- Large motifs, timed in a release build: brush strokes, stippling, 40,000 shapes and 256 colors. All but bug 2 took under 20 s.
- Shades for about 250 pairs of counts, finer prints of about 60, and the largest circle in each written tile of 7, against `--detail`. These were fine. A large odd count, such as `-p 101 -q 101`, gets two shades where NOTES.md says three or four, which does no harm.
- Odd and extreme options, paths with `..` or links, pipes, `/dev/stdin` and `/dev/stdout` as names for the motif, a full disk, and a BOM. Nothing panicked, and no file was lost.

### Bugs, worst first
Each drawing goes inside `<svg xmlns="http://www.w3.org/2000/svg">`, unless it has its own.

**1. Ink that white hides still sets the size and the plain shape, if its curve has an extra node.**

    <path d="M0 0C0 30 22.5 45 45 45C67.5 45 90 30 90 0Z"/>
    <path d="M0 0C0 60 90 60 90 0Z" fill="white"/>
    <circle cx="45" cy="10" r="8"/>

- Run: `fishrim motif.svg`
- Right: the dot is 87 mm wide in the central tile, and the plain shape is a disk (rule 7). The two paths are exactly the same bowl, so only the dot shows. That's what prints if the first path is given the second one's `d`.
- Seen: the dot is 16 mm wide, and the plain shape is the hidden bowl, in solid ink.
- Without the dot it should be refused as drawing nothing, and it exits with 0. So does `<circle cx="28.8" cy="38.4" r="2"/><circle r="50" fill="white"/>`.

**2. 200 white spots take minutes, if their strokes are as wide as they are.**

    <ellipse rx="90" ry="60"/>
    <circle cx="X" cy="Y" r="1" fill="white" stroke="white" stroke-width="3"/>

- Run: `fishrim motif.svg -o out.svg`, with a circle at each X of -60, -54, … 54 and each Y of -30, -24, … 24. That's a file of 15 KB.
- Right: about a second. The same picture, drawn with `r="2.5"` and no stroke, takes 0.8 s and makes 7 MB.
- Seen: 85 s and 54 MB, or 168 s with `--plates`. With `stroke-width="2"` it's 65 s and 122 MB.

**3. A part that's cut from a path counts as showing, if the cut shares the outline's edge.**

    <path fill-rule="evenodd" d="M0 0H50V30H0Z M10 0H50V30H10Z"/>

- Run: `fishrim motif.svg`
- Right: the size, center and plain shape of the bar `M0 0H10V30H0Z` (rule 7), as when that cut is made with white.
- Seen: the bar is a little over half as large, and off to one side. The plain shape is the whole uncut rectangle, five times as wide as the bar. This is like the known fault of a spike, but neither outline has one.
- With both outlines the same, `M0 0H50V30H0Z M0 0H50V30H0Z`, nothing is drawn, so it should exit with 1, as a motif or as a tracing (TICKET.md). Both exit with 0. As a motif, it gives bare detailed tiles and solid rectangles in the plain ones.

**4. A page's background color is dropped, and so is the white that's drawn on it.**

    <svg xmlns="http://www.w3.org/2000/svg" viewBox="-60 -60 120 120" style="background:black">
    <ellipse rx="50" ry="30" fill="white"/><circle cx="30" r="4"/></svg>

- Run: `fishrim motif.svg`
- Right: a white fish with an eye, on a black square, as in Chromium, or else a refusal (rule 8). It prints so if the background is a `<rect>`.
- Seen: exit 0, and no fish. Its eye fills each tile.

**5. Buried ink leaves hairlines around the smaller detailed tiles of the design.** Only the plates were mended for this.

    <circle r="50"/><rect x="-60" y="-60" width="120" height="90" fill="white"/>

- Run: `fishrim motif.svg --ink black --ground white -o out.svg`
- Right: bare ground along the tiles' edges, as with the same picture cut as a path, `M40 30A50 50 0 0 1 -40 30Z` (rule 8).
- Seen: in Chromium at 300 dpi, faint lines follow the tiles' edges near the rim. About 9,000 pixels are gray, up to 20% black, where the cut path's design is pure white for 4 pixels around.

**6. A stroke that's much wider than its bend gets a fan of gaps on the inside.** The first review's bug 4 is on the outside.

    <path d="M-5 0A5 5 0 0 1 5 0" fill="none" stroke="black" stroke-width="30"/>

- Run: `fishrim motif.svg --smallest 90`
- Right: a large half disk over a small one, both solid, as in Chromium (rule 8).
- Seen: the small one is a fan of spokes, with ground between them.

**7. A shape inside another shape is printed.** This is rare in an editor's files.

    <rect width="50" height="30"><rect x="-50" width="20" height="20"/></rect>

- Run: `fishrim motif.svg --smallest 90`
- Right: one rectangle, as in Chromium, or else a refusal (rule 8).
- Seen: exit 0, and both.

### Known gap, for the owner to decide
- **A scrap that's left off the page shrinks the motif, with no warning.** NOTES.md says that the page crops nothing. In `viewBox="0 0 100 100"`, `<circle cx="50" cy="50" r="40"/>` prints 87 mm wide. Add `<circle cx="500" cy="50" r="2"/>`, which no browser shows, and it's under a fifth of that. Should the run say that something lies off the page?
