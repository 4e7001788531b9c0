#!/usr/bin/env python3
"""Measures two noisy scans of 500,000 triangles: a clean tooth, and one with a groove around it."""
import math
import os
import random
import struct
import subprocess

AROUND = 500
NOISE = 0.005  # No vertex is further than this from the true surface.
TOLERANCE = 0.004
ALLOWANCE = 0.05
RED, PINK, PURPLE = bytes([215, 40, 40]), bytes([245, 170, 190]), bytes([140, 70, 180])


def groove(z, depth):
    """How far the wall is inside a cylinder of radius 4.2, which is then that point's depth."""
    return depth * math.exp(-(((z - 3) / 0.6) ** 2))


def ring(radius, z):
    angles = (math.tau * i / AROUND for i in range(AROUND))
    return [(radius * math.cos(angle), radius * math.sin(angle), z) for angle in angles]


def write_scan(depth):
    """Returns the height of each triangle's center."""
    outline = [(5 - 0.8 * i / 50, 0.4 * i / 50) for i in range(50)]
    outline += [(4.2 - groove(z, depth), z) for z in (0.4 + 5.6 * i / 300 for i in range(300))]
    outline += [(4.2 * (1 - i / 150), 6 + 0.5 * i / 150) for i in range(150)]
    rng, shake = random.Random(1), NOISE / math.sqrt(3)
    rings = [
        [[v + rng.uniform(-shake, shake) for v in point] for point in ring(*level)]
        for level in outline
    ]
    rings.append([[0, 0, 6.5]] * AROUND)

    heights, records = [], []
    for lower, upper in zip(rings, rings[1:]):
        for i in range(AROUND):
            for a, b, c in (lower[i - 1], lower[i], upper[i]), (lower[i - 1], upper[i], upper[i - 1]):
                heights.append((a[2] + b[2] + c[2]) / 3)
                records.append(struct.pack("<12x9f2x", *a, *b, *c))

    with open("scan.stl", "wb") as file:
        file.write(struct.pack("<80xI", len(records)) + b"".join(records))
    with open("rim.pts", "w") as file:
        file.writelines("%f %f %f\n" % point for point in ring(5, 0))
    return heights


def find(mesh, model, *options):
    command = [os.environ["PROGRAM"], "find", mesh, "rim.pts", "-o", model, *options]
    command += ["--axis", "0,0,1", "--max-tilt", "0"]
    run = subprocess.run(command, capture_output=True, check=True, timeout=60)
    return run.stdout.decode().splitlines()


def count_joined(body, triangles):
    """Counts the groups that these triangles of a model make."""
    neighbors = {}
    for i in triangles:
        a, b, c = (body[at : at + 12] for at in range(45 * i, 45 * i + 45, 15))
        edges = [frozenset(ends) for ends in ((a, b), (b, c), (c, a))]
        for edge in edges:
            neighbors.setdefault(edge, []).extend(edges)

    count = 0
    while neighbors:
        count, waiting = count + 1, neighbors.popitem()[1]
        while waiting:
            waiting += neighbors.pop(waiting.pop(), [])
    return count


for depth, verdict in (0, "seats"), (0.15, "block out"):
    heights = write_scan(depth)
    report = find("scan.stl", "scan.ply", "--allowance", str(ALLOWANCE))
    assert report[-1] == f"Verdict     {verdict}", report

    # The model is the same mesh.
    assert find("scan.ply", "again.ply")[:5] == report[:5]

    with open("scan.ply", "rb") as file:
        body = file.read().split(b"end_header\n", 1)[1]
    found = [face[0] for face in struct.iter_unpack("<13xf", body[45 * len(heights) :])]
    assert len(found) == len(heights) == 500_000
    for i, z in enumerate(heights):
        assert abs(found[i] - groove(z, depth)) <= 2 * NOISE + TOLERANCE, (i, found[i])
        color = body[45 * i + 12 : 45 * i + 15]
        assert (color in (RED, PURPLE)) == (found[i] > ALLOWANCE), (i, found[i])
    assert PINK in body

    # Noise may leave an island where the groove is about as deep as the allowance.
    deep = [i for i, each in enumerate(found) if each > ALLOWANCE]
    assert f"Undercuts   {count_joined(body, deep)}" in report, report
