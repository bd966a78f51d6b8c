# Notes

## Open questions
- **Which way does a fish face when an odd number of tiles meet at a corner?** Reflecting all the way round such a corner brings a tile back mirrored, so two routes can disagree about its fish. Here a tile is the mirror image of its largest neighbor, and the other routes are dropped. With an even number, all routes agree.
- **How large may a design be?** The spec gives no limit, but tiles are recognized by floating-point positions, which have one. So each count is at most 1,000, and the print is at most 1,000,000 times as wide as its smallest tile. Anything beyond is refused, with a message that says so.

## Rules that must always hold
1. Counts that can't tile the hyperbolic disk are refused, and counts that can are drawn.
2. No tile is drawn twice, however many routes reach it.
3. Every completed corner has exactly the number of tiles that I asked for.
4. Printed size alone decides whether a tile gets the detailed motif, a plain shape or nothing. No tile that's large enough is missing.
5. My motif bends with its tile and stays inside it.
6. A run that fails leaves my files as they were, and no run overwrites my motif.
