#!/usr/bin/env python3
"""Checks that the built program's SIMD angles are within 0.001 degrees of a plain version's.

The program prints no angle that precisely, so each is read from what it causes: an overhang's from
the total in the report, and a wall's from its color on either side of a class's limit.
"""
import math
import os
import random
import struct
import subprocess

TOLERANCE = 0.001
RED, BLUE, YELLOW, IVORY = (215, 40, 40), (110, 175, 220), (250, 195, 40), (240, 235, 220)
RIM = [(500, 500, 0), (-500, 500, 0), (-500, -500, 0), (500, -500, 0)]
ROOT = [[RIM[i], RIM[i - 1], (0, 0, -500)] for i in range(4)]  # It's gray, and the rim lies on it.
rng = random.Random(1)


def dot(a, b):
    return sum(p * q for p, q in zip(a, b))


def cross(a, b):
    return [a[1] * b[2] - a[2] * b[1], a[2] * b[0] - a[0] * b[2], a[0] * b[1] - a[1] * b[0]]


def unit(vector):
    return [part / math.hypot(*vector) for part in vector]


def any_axis():
    return unit([rng.uniform(-0.7, 0.7), rng.uniform(-0.7, 0.7), 1])


def leaning(degrees, axis):
    """Returns a large triangle, high above the rim, with its corners rounded as a file's are."""
    across = unit(cross(axis, [rng.gauss(0, 1) for _ in range(3)]))
    angle = math.radians(degrees)
    upward = [a * math.cos(angle) + b * math.sin(angle) for a, b in zip(axis, cross(axis, across))]
    corners = [[40 * x, 40 * y, 40 * z + 100] for x, y, z in ([0, 0, 0], across, upward)]
    return [struct.unpack("<3f", struct.pack("<3f", *corner)) for corner in corners]


def area_vector(triangle):
    a, b, c = triangle
    return cross([(q - p) / 2 for p, q in zip(a, b)], [q - p for p, q in zip(a, c)])


def plain_lean(triangle, axis):
    normal = area_vector(triangle)
    return math.degrees(math.atan2(dot(normal, axis), math.hypot(*cross(normal, axis))))


def survey(triangles, axis, max_taper=10):
    """Returns the overhang, the least lean and each triangle's color, along the axis itself."""
    with open("mesh.stl", "wb") as file:
        file.write(bytes(80) + struct.pack("<I", len(triangles + ROOT)))
        file.writelines(struct.pack("<12x9f2x", *a, *b, *c) for a, b, c in triangles + ROOT)

    options = f"--max-tilt 0 --max-taper {max_taper} --axis {','.join(map(repr, axis))}"
    command = [os.environ["PROGRAM"], *f"find mesh.stl rim -o model.ply {options}".split()]
    report = subprocess.check_output(command, encoding="utf-8").splitlines()
    with open("model.ply", "rb") as file:
        vertices = file.read().split(b"end_header\n", 1)[1]
    colors = [tuple(vertices[45 * i + 12 : 45 * i + 15]) for i in range(len(triangles))]
    return float(report[2].split()[1]), float(report[3].split()[2].rstrip("°")), colors


def check_worst(degrees):
    """Hides one triangle among others that face the crown, so that it may be in any lane."""
    axis = any_axis()
    worst = leaning(degrees, axis)
    triangles = [leaning(90, axis)] * 40
    triangles[rng.randrange(40)] = worst
    overhang, least_lean, _ = survey(triangles, axis)
    expected = plain_lean(worst, axis)
    found = -overhang / math.hypot(*area_vector(worst))
    assert abs(found - min(expected, 0)) <= TOLERANCE, f"{expected} overhangs as {found}"

    # The least lean is printed with two decimals.
    assert abs(least_lean - expected) <= 0.005 + TOLERANCE, f"{expected} reads {least_lean}"


def check_limits(max_taper):
    axis = any_axis()
    nudge = 0.9 * TOLERANCE  # Rounding the corners adds less than the other tenth.
    leans = [limit + side * nudge for limit in (-0.01, max_taper, 45) for side in (-1, 1)] * 16
    rng.shuffle(leans)
    triangles = [leaning(degrees, axis) for degrees in leans]
    for triangle, color in zip(triangles, survey(triangles, axis, max_taper)[2]):
        lean = plain_lean(triangle, axis)
        wall = BLUE if lean <= max_taper else YELLOW
        expected = RED if lean < -0.01 else wall if lean <= 45 else IVORY
        assert color == expected, f"{lean} is colored {color} when the taper limit is {max_taper}"


with open("rim", "w") as rim:
    rim.writelines("%d %d %d\n" % point for point in RIM)

# The formula changes at 0 and 30 degrees, and a sine says least about its angle near 90.
for step in range(-180, 181):
    check_worst(step / 2)
for offset in (0.0005, 0.002, 0.005, 0.01, 0.02, 0.05, 0.1):
    for degrees in (offset, 30 - offset, 30 + offset, 90 - offset):
        check_worst(degrees)
        check_worst(-degrees)
for step in range(91):
    check_limits(step / 2)
