"""Counts the tiles in a design of the finest size allowed, and compares that with a count of its own.

Usage: python3 census.py SIDES MEET, with the built program in PROGRAM.

The program has to recognize tiles that it reaches again. This count never reaches one twice, so it
can't share a mistake in that. A tile's parent is its reflection in the side of the central tile that
faces it, which makes the tiles a tree.
"""
import math
import os
import subprocess
import sys
from cmath import phase, rect
from collections import Counter
from concurrent.futures import ProcessPoolExecutor

WIDTH, DETAIL, SMALLEST = 1000, 50, 0.001


def tile_sizes(sides, meet):
    """Yields the radius of each tile's inscribed circle, in a disk of radius 1."""
    step = math.tau / sides
    ratio = math.sin(step / 2) / math.cos(math.pi / meet)
    away = 1 / math.sqrt(1 - ratio**2)
    mirrors = [rect(away, (side + 0.5) * step) for side in range(sides)]
    mirror_radius = away * ratio

    def facing_side(z):
        # The nudge settles which side faces a tile that's right in line with a corner.
        return math.floor((phase(z) + 1e-9) / step) % sides

    waiting = [(0j, away - mirror_radius)]
    while waiting:
        center, radius = waiting.pop()
        yield radius

        # Reflections shrink as the mirrors get farther away, so each way round can stop early.
        own = facing_side(center)
        for offsets in (range(1, sides // 2 + 1), range(-1, -((sides + 1) // 2), -1), [0]):
            for side in ((own + offset) % sides for offset in offsets):
                from_mirror = center - mirrors[side]
                scale = mirror_radius**2 / (abs(from_mirror) ** 2 - radius**2)
                if radius * scale < SMALLEST / WIDTH:
                    break
                child = mirrors[side] + from_mirror * scale
                if scale < 1 and facing_side(child) == side:
                    waiting.append((child, radius * scale))


def written_tiles(sides, meet):
    options = f"-p {sides} -q {meet} --width {WIDTH} --detail {DETAIL} --smallest {SMALLEST}"
    found, line = Counter(), b""
    with subprocess.Popen([os.environ["PROGRAM"], *options.split()], stdout=subprocess.PIPE) as run:
        for line in run.stdout:
            if line.startswith(b"<g "):
                found[line.split(b'"', 2)[1].decode()] += 1
    assert run.returncode == 0 and line == b"</svg>\n"
    return found


if __name__ == "__main__":
    sides, meet = map(int, sys.argv[1:])
    with ProcessPoolExecutor(1) as beside:
        found = beside.submit(written_tiles, sides, meet)
        sizes = (share * WIDTH for share in tile_sizes(sides, meet))
        expected = Counter("detailed" if size >= DETAIL else "plain" for size in sizes)
    print(f"{sides} sides, {meet} to a corner: {dict(found.result())}")
    assert found.result() == expected, expected
