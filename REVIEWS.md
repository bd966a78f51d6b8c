# Reviews

## 2027-01-07, of commit 86fe07f

### What I tried
- About 350 hand-written and random drawings, as tracings, against Chromium's picture of the same file.
- 160 random pairs of a motif and a tracing, with counts up to 1,000, turns, see-through inks, papers and `--reduction`. None panicked, and no detailed tile changed. For the 148 that had something to print, I put the plates back together in Chromium and compared them with the proof.
- Extreme sizes and turns, 2,000 dots, a design as its own motif and tracing, a file cut short, `-o` onto the tracing through links, a killed run, and two runs to one folder. These were all fine, and the slowest took 26 s.

### Bugs, worst first
Each drawing goes inside `<svg xmlns="http://www.w3.org/2000/svg">`, unless it has its own.

**1. The plain shape can take the color of a small eye, which puts a band of that color around the print.**

    <rect width="80" height="50" fill="none" stroke="black" stroke-width="2"/>
    <circle cx="60" cy="17" r="3" fill="red"/>

- Run: `fishrim motif.svg`
- Right: plain tiles are in the tile's ink. NOTES.md and README.md say that the plain shape has the paint that shows most, and 95% of what shows is black.
- Seen: all 7,830 plain shapes are solid `#ff0000`. With `--turn 10`, the same motif's plain shape is in ink.
- A mostly solid motif does it too: `<circle r="50"/>`, with a white line 1 wide across it at each y of -48, -44, … 48, and then `<circle cx="28" cy="-12" r="3" fill="red"/>`. Over 99% of what shows is black, and the plain shape is red.

**2. Plates have stray hairlines where the proof is bare, if white cuts a gap in an outline.**

    <circle r="50" fill="none" stroke="black" stroke-width="6"/>
    <rect x="20" y="-30" width="50" height="60" fill="white"/>

- Run: `fishrim motif.svg --ink black --ground white --smallest 3 --plates out`
- Right: plate-1.svg is white inside each C, as proof.svg is (rule 9).
- Seen: in Chromium, faint straight scratches, several mm long, cross the empty middle of many of the Cs. With the disk 3,000 pixels wide, about 2,500 pixels are gray, up to 23% black, where the proof is pure white for 4 pixels around. A C that's drawn as an open arc has none. A tracing that's cut off at the tile's edge got such a line too.

**3. A page that stretches its drawing is printed unstretched, with no warning.**

    <svg xmlns="http://www.w3.org/2000/svg" width="300" height="100" viewBox="0 0 100 100"
         preserveAspectRatio="none"><circle cx="50" cy="50" r="50"/></svg>

- Run: `fishrim motif.svg --smallest 20`
- Right: an ellipse three times as wide as it's tall, as Chromium shows, or else a refusal (rule 8). NOTES.md doesn't list this difference.
- Seen: exit 0, and byte for byte the design of a plain circle.

**4. A stroke around a tight, smooth bend gets corners, or a spike.**

    <path d="M0 0C0 60 4 60 4 0" fill="none" stroke="black" stroke-width="6"/>

- Run: `fishrim motif.svg --smallest 90`
- Right: the bottom of the U is round, as in Chromium (rule 8). NOTES.md excuses a cusp, and this curve has none.
- Seen: it comes to a point, with flat facets on both sides. `M16 49Q28 14 14 54` at width 7 is round in Chromium too, and prints with a spike that's longer than the stroke is wide.

**5. Some masks, clips and transforms in a style are dropped, and not refused.** These are rare in an editor's files.

    <rect width="50" height="50" style="mask-image:linear-gradient(black,transparent)"/>

- Run: `fishrim motif.svg --smallest 90`
- Right: a refusal, as for `mask`, since Chromium fades the square out (rule 8).
- Seen: exit 0, and a solid square. It's also a whole, upright square with `-webkit-clip-path:circle(30%)` or `-webkit-transform:rotate(30deg)`, both of which Chromium obeys.

### Known gaps, for the owner to decide
NOTES.md names each of these. I tried them, and each exits with 0 and no warning.
- **A tracing that misses the tile leaves the plain tiles bare.** `<ellipse cx="400" cy="560" rx="60" ry="40"/>` with the built-in fish does that. It's an easy slip, since the fish is centered on (0, 0) and an editor's new page isn't. Should it be refused, or warned of?
- **A tracing that reaches the tile's edge is cut off silently.** Over `<circle r="50"/>`, a traced circle of radius 51.5 prints whole, and one of 51.9 is cut. So a hand that strays by 4% is enough. Should the run say so?
- **A spike with no area shrinks the motif.** `M0 0H10H100H10V10H0Z` looks like a square, and prints at a seventh of the square's size, off to one side.
- **A shape that a browser hides is printed,** if it's hidden by `systemLanguage="xx"` or by an `xmlns` of its own.
