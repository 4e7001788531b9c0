#!/usr/bin/env python3
"""Surveys a hollow die in its socket, beside a neighbor, as a scan of a million triangles."""
import math
import os
import random
import struct
import subprocess

AROUND = 720
rng = random.Random(1)


def point(radius, height, i):
    """The scene slopes down toward +X."""
    x, y = radius * math.cos(i * math.tau / AROUND), radius * math.sin(i * math.tau / AROUND)
    return x, y, height - 0.3 * x


def surface(outline, rows):
    """Each level has a radius, a height, and how far the neighbor lifts it."""
    rings = []
    for start, end in zip(outline, outline[1:]):
        for row in range(rows):
            radius, height, lift = (a + (b - a) * row / rows for a, b in zip(start, end))
            lifts = [lift if min(i, AROUND - i) < AROUND / 10 else 0 for i in range(AROUND)]
            exact = [point(radius, height + lifts[i], i) for i in range(AROUND)]
            rings.append([struct.pack("<3f", x, y, z + rng.gauss(0, 0.001)) for x, y, z in exact])

    pairs = [(a, b, i) for a, b in zip(rings, rings[1:]) for i in range(AROUND)]
    return [t for a, b, i in pairs for t in [(a[i - 1], a[i], b[i]), (a[i - 1], b[i], b[i - 1])]]


def find(triangles):
    with open("mesh.stl", "wb") as file:
        file.write(bytes(80) + struct.pack("<I", len(triangles)))
        file.writelines(bytes(12) + a + b + c + bytes(2) for a, b, c in triangles)
    command = [os.environ["PROGRAM"], *"find mesh.stl rim.pts -o model.ply --axis 0,0,1".split()]
    return subprocess.run(command, capture_output=True, text=True)


with open("rim.pts", "w") as file:
    file.writelines("%f %f %f\n" % point(5.06, 0, i) for i in range(AROUND))

die = surface([(0, -6, 0), (3, -6, 0), (5, 0, 0), (2, -0.3, 0), (2.4, -3, 0), (0, -3, 0)], 70)
gum = [(10, 1, 0), (9.5, 1, 7), (5.7, 1, 7), (5.5, 1, 0)]
socket = surface(gum + [(5.1, 0, 0), (3.1, -6.1, 0), (0, -6.1, 0)], 60)
assert len(die + socket) > 1_000_000

# The socket changes nothing but the gray row, which is the last.
alone, seated = find(die), find(socket + die)
assert (alone.returncode, alone.stderr, seated.returncode, seated.stderr) == (0, "", 0, "")
assert seated.stdout.splitlines()[:-1] == alone.stdout.splitlines()[:-1], seated.stdout
assert float(seated.stdout.splitlines()[2].split()[1]) > 250, seated.stdout

flipped = find([(a, c, b) for a, b, c in socket + die])
assert flipped.returncode == 2 and flipped.stderr.endswith("flip the mesh's normals\n")
