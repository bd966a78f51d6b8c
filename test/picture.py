#!/usr/bin/env python3
"""Measures the SVG that the built program writes, knowing nothing of how it was made."""
import itertools
import math
import os
import random
import re
import subprocess
from cmath import phase, rect
from xml.etree import ElementTree

SVG = "{http://www.w3.org/2000/svg}"
WIDTH, DETAIL, SMALLEST = 300, 12, 3


def rings(path):
    for steps in re.findall("M(.*?)z", path.get("d")):
        numbers = [int(n) for n in re.findall(r"-?\d+", steps)]
        yield list(itertools.accumulate(map(complex, numbers[::2], numbers[1::2])))


def edges(ring):
    return zip(ring, ring[1:] + ring[:1])


def contains(ring, z):
    return abs(sum(phase((b - z) / (a - z)) for a, b in edges(ring))) > math.pi


def corners(ring):
    """Returns the points where the outline turns sharply, each with the angle inside it."""
    around = zip(ring[-1:] + ring[:-1], ring, ring[1:] + ring[:1])
    angles = [(z, abs(phase((before - z) / (after - z)))) for before, z, after in around]
    return [(z, angle) for z, angle in angles if angle < math.radians(145)]


def width_between(a, b, c):
    """Returns the width of the circle through three points."""
    return abs(a - b) / abs(math.sin(phase((a - c) / (b - c))))


def check_corners(tiles, sides, meet):
    meetings = []
    for ring in tiles:
        assert len(corners(ring)) == sides
        for z, angle in corners(ring):
            angles = next((angles for at, angles in meetings if abs(at - z) < 3), None)
            if angles is None:
                meetings.append((z, [angle]))
            else:
                angles.append(angle)

    completed = [angles for _, angles in meetings if sum(angles) > math.tau * (1 - 0.5 / meet)]
    assert len(completed) >= sides
    assert all(len(angles) == meet for angles in completed)


def check_cover(tiles, radius):
    """No spot has two tiles, and only spots near the rim have none."""
    generator = random.Random(1)
    boxes = [(ring, max(abs(z - ring[0]) for z in ring)) for ring in tiles]
    for _ in range(400):
        z = rect(radius * math.sqrt(generator.random()), generator.uniform(0, math.tau))
        layers = sum(abs(z - ring[0]) <= reach and contains(ring, z) for ring, reach in boxes)
        assert layers == 1 or (layers == 0 and abs(z) > 0.9 * radius), (z, layers)


def check_detail(groups, tiles):
    """A tile's inscribed circle grows with the circle through its corners, so that orders them."""
    widths = {"detailed": [], "plain": []}
    for group, ring in zip(groups, tiles):
        widths[group.get("class")].append(width_between(*[z for z, _ in corners(ring)[:3]]))
    assert max(widths["plain"]) < min(widths["detailed"])


def check_motifs_inside(groups, tiles):
    for group, tile in zip(groups, tiles):
        points = [z for path in group[1:] for ring in rings(path) for z in ring]
        assert points and all(contains(tile, z + 0.01j) for z in points[:: 1 + len(points) // 40])


for sides, meet in [(5, 4), (4, 5), (7, 3), (3, 7), (4, 6), (8, 3)]:
    print(sides, "sides,", meet, "to a corner")
    options = f"-p {sides} -q {meet} --width {WIDTH} --detail {DETAIL} --smallest {SMALLEST}"
    root = ElementTree.fromstring(subprocess.check_output([os.environ["PROGRAM"], *options.split()]))
    groups = root.findall(SVG + "g")
    tiles = [next(rings(group[0])) for group in groups]
    check_corners(tiles, sides, meet)
    check_cover(tiles, int(root.find(SVG + "circle").get("r")))
    check_detail(groups, tiles)
    check_motifs_inside(groups, tiles)
