#!/usr/bin/env python3
"""Looks at the plates in Chromium, for hairlines between tiles and for shares that add up to one.

Set PROGRAM to the built program, and run this in an empty folder.
"""
import itertools
import math
import os
import re
import struct
import subprocess
import zlib
from collections import defaultdict
from pathlib import Path
from xml.etree import ElementTree

SVG = "{http://www.w3.org/2000/svg}"
PIXELS, PAGE, WIDTH = 1320, 330, 300


def screenshot(plate, margin=0):
    """Returns the rows of the plate's pixels, from 0 for black to 255 for white."""
    Path("page.html").write_text(f"<body style='margin:{margin}px'><img src='{plate}' width={PIXELS - 2 * margin}>")
    options = f"--headless --no-sandbox --window-size={PIXELS + 50},{PIXELS + 200} --screenshot=shot.png"
    subprocess.run(["chromium", *options.split(), "page.html"], check=True, capture_output=True)

    png, packed, at = Path("shot.png").read_bytes(), b"", 8
    width, _, depth, kind = struct.unpack(">IIBB", png[16:26])
    assert depth == 8
    while at < len(png):
        size, name = struct.unpack(">I4s", png[at : at + 8])
        packed += png[at + 8 : at + 8 + size] if name == b"IDAT" else b""
        at += size + 12

    # A PNG's filters keep to one channel, so only the first is read.
    channels = {2: 3, 6: 4}[kind]
    data, stride, rows = zlib.decompress(packed), width * channels + 1, [[0] * PIXELS]
    for start in range(0, PIXELS * stride, stride):
        row, left, corner = [], 0, 0
        for byte, above in zip(data[start + 1 : start + stride : channels], rows[-1]):
            guesses = [0, left, above, (left + above) // 2]
            guesses.append(min(left, above, corner, key=lambda x: abs(left + above - corner - x)))
            left, corner = (byte + guesses[data[start]]) % 256, above
            row.append(left)
        rows.append(row)
    return rows[1:]


def grounds_by_pixel(proof):
    """Returns, for each pixel that's on a tile's edge, the grounds of the tiles that have an edge there."""
    root = ElementTree.parse(proof).getroot()
    scale = PIXELS * WIDTH / PAGE / 2 / int(root.find(SVG + "circle").get("r"))
    found = defaultdict(dict)
    for number, group in enumerate(root.findall(SVG + "g")):
        steps = [int(n) for n in re.findall(r"-?\d+", group[0].get("d"))]
        ring = list(itertools.accumulate(map(complex, steps[::2], steps[1::2])))
        for a, b in zip(ring, ring[1:] + ring[:1]):
            count = 1 + int(abs(b - a) * scale * 4)
            for z in ((a + (b - a) * i / count) * scale for i in range(count)):
                pixel = (math.floor(z.real + PIXELS / 2), math.floor(z.imag + PIXELS / 2))
                found[pixel][number] = group[0].get("fill")
    return found


def check(folder, options):
    command = [os.environ["PROGRAM"], *options.split(), "--plates", folder]
    plates = [line.split() for line in subprocess.check_output(command, text=True).splitlines()]
    shots = [screenshot(f"{folder}/{name}") for name, _ in plates]
    colors = [color for _, color in plates]
    edges = grounds_by_pixel(f"{folder}/proof.svg")

    # Nearer the rim, a pixel on a tile's edge can have some of the motif too.
    reach = 0.6 * PIXELS * WIDTH / PAGE / 2
    seams = 0
    for x, y in edges:
        near = {}
        for dx, dy in itertools.product([-1, 0, 1], repeat=2):
            near.update(edges.get((x + dx, y + dy), {}))
        if math.hypot(x - PIXELS / 2, y - PIXELS / 2) > reach:
            continue
        for at, shot in enumerate(shots):
            own = colors[at:] if "--reduction" in options else [colors[at]]
            tones = {0 if ground in own else 255 for ground in near.values()}
            if len(tones) == 1:
                seams += 1
                assert shot[y][x] == tones.pop(), (folder, at + 1, x, y, shot[y][x])
    assert seams > 1000

    # Where edges cross a pixel, a browser only estimates its shares, so these are averages.
    if "--reduction" not in options:
        for top, left in itertools.product(range(300, 1020, 20), repeat=2):
            black = sum(255 - x for shot in shots for row in shot[top : top + 20] for x in row[left : left + 20])
            assert abs(black / 255 / 400 - 1) < 0.02, (folder, left, top, black / 255 / 400)
    print(f"{folder}: {len(plates)} plates, and no hairline in {seams} pixels")


def check_buried_ink(kind, before_file):
    """Ink that white hides, right up to the tile's edge, leaves no trace even in small tiles."""
    opening = "M-5-2V2L5 0Z"
    Path("cut.svg").write_text(f'<svg><path d="{opening}"/></svg>')
    Path("buried.svg").write_text(f'<svg><circle r="50"/><path d="M-60-60H60V60H-60Z{opening}" fill="white"/></svg>')
    for name in ["cut", "buried"]:
        options = f"{before_file} {name}.svg -p 7 -q 3 --ink red --ground white --plates {name}-{kind}"
        subprocess.check_output([os.environ["PROGRAM"], *options.split()])
    cut, buried = screenshot(f"cut-{kind}/plate-1.svg"), screenshot(f"buried-{kind}/plate-1.svg")
    around = list(itertools.product(range(-2, 3), repeat=2))
    edges = grounds_by_pixel(f"cut-{kind}/proof.svg")
    bare = [(x, y) for x, y in edges if all(cut[y + j][x + i] == 255 for i, j in around)]
    assert len(bare) > 1000 and all(buried[y][x] == 255 for x, y in bare)
    print(f"buried in a {kind}: no hairline in {len(bare)} pixels")


def check_scratches():
    """A plate is pure white wherever the proof is, though its buried ink is cut back across bare ground."""
    ring = '<circle r="50" fill="none" stroke="black" stroke-width="6"/>'
    Path("gap.svg").write_text(f'<svg>{ring}<rect x="20" y="-30" width="50" height="60" fill="white"/></svg>')
    subprocess.check_output([os.environ["PROGRAM"], *"gap.svg --ink black --ground white --smallest 3 --plates gap".split()])
    margin = PIXELS * (PAGE - WIDTH) // PAGE // 2
    proof, plate = screenshot("gap/proof.svg", margin), screenshot("gap/plate-1.svg")
    around = list(itertools.product(range(-2, 3), repeat=2))
    for x, y in itertools.product(range(margin, PIXELS - margin), repeat=2):
        assert plate[y][x] == 255 or any(proof[y + j][x + i] < 255 for i, j in around), (x, y)
    print("gap: no scratches")


check_scratches()
check_buried_ink("motif", "")
check_buried_ink("tracing", "cut.svg --detail 999 --plain")
Path("eye.svg").write_text('<svg><circle r="500"/><path d="M-600-600H600V600H-600ZM0 0L1 6L9 2Z" fill="white"/></svg>')
check("fish", "-p 7 -q 3")
check("reduced", "-p 7 -q 3 --reduction")
check("tinted", "-p 4 -q 5 --ink #ff00004d --ground navy --ground gold --ground gold")
check("carved", "eye.svg -p 7 -q 3 --ink red --ground navy")
