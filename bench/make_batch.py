"""Makes up 50 teeth like scanned ones, for time_batch.py to time: make_batch.py FOLDER

Each tooth is NN.stl, NN.ply or NN.obj, with its rim in NN.pts. They take about 1 GB.
"""
import math
import multiprocessing
import os
import random
import struct
import sys

FORMATS = ["stl"] * 3 + ["ply", "obj"] + ["stl"] * 3 + ["ply", "text"]
FLAWS = [None, "hollow", "undercut"]


def bell(distance, width):
    return math.exp(-((distance / width) ** 2))


def make_shape(rng, is_molar, flaw):
    """Returns the function from a level (0 to 6) and a bearing to a point. The rim is level 2."""
    wide, deep, tall, cusps = (5.4, 4.9, 5.0, 0.3) if is_molar else (3.5, 3.1, 7.5, 0.0)
    scallop = rng.uniform(1, 3) / 2
    inset = math.tan(math.radians(rng.uniform(5, 8))) * tall
    lean, bearing = math.radians(rng.uniform(0, 12)), rng.uniform(0, math.tau)
    flaw_at = rng.uniform(1, 5)
    narrowing = 0.0 if is_molar else 0.9

    # Each level has its two radii, its height, and how much of the scallop and the cusps it has.
    levels = [
        (0, 0, -5, 0, 0),
        (wide - 1.2, deep - 1.2, -5, 0, 0),
        (wide, deep, 0, 1, 0),
        (wide - 0.8, deep - 0.8, 0.4, 1, 0),
        (wide - 0.8 - inset, deep - 0.8 - inset - narrowing, tall, 0, 0.5),
        (wide - 1.5 - inset, (deep - 1.5 - inset) * (1 - narrowing), tall + 0.5, 0, 1),
        (0, 0, tall + (-0.3 if is_molar else 0.6), 0, 0),
    ]

    def point(level, around):
        low = min(int(level), 5)
        t = level - low
        rx, ry, z, waves, bumps = (a + (b - a) * t for a, b in zip(levels[low], levels[low + 1]))
        z += waves * scallop * math.cos(2 * around) - bumps * cusps * math.cos(4 * around)
        cut = 0
        if low == 3 and flaw == "hollow":
            cut = 0.3 * bell(around - flaw_at, 0.35) * bell(t - 0.45, 0.18)
        if low in (2, 3) and flaw == "undercut":
            cut = 1.3 * bell(around - flaw_at, 0.6) * (t if low == 2 else 1 - t)
        x, y = (rx - cut) * math.cos(around), (ry - cut) * math.sin(around)
        x, z = x * math.cos(lean) + z * math.sin(lean), z * math.cos(lean) - x * math.sin(lean)
        cos, sin = math.cos(bearing), math.sin(bearing)
        return x * cos - y * sin, x * sin + y * cos, z

    return point


def make_mesh(rng, point, size, is_smooth):
    """Rough noise tips some triangles of any wall into an overhang, and smooth noise doesn't."""
    columns = round(math.sqrt(size / 2) * 1.1)
    rows = size / 2 / columns
    levels = []
    for low, share in enumerate([0.07, 0.18, 0.08, 0.42, 0.07, 0.18]):
        count = round(rows * share)
        levels += [low + (row + 1) / count for row in range(count)]

    def scanned(exact):
        x, y, z = exact
        if is_smooth:
            ripples = math.sin(5 * y + 3 * z), math.sin(4 * z - 5 * x), math.sin(5 * x + 4 * y)
            return [v + 0.003 * ripple for v, ripple in zip(exact, ripples)]
        return [v + rng.gauss(0, 0.002) for v in exact]

    vertices = [point(0, 0)]
    for level in levels[:-1]:
        vertices += [scanned(point(level, math.tau * i / columns)) for i in range(columns)]
    vertices.append(point(6, 0))

    top, faces = len(vertices) - 1, []
    sides = [(i, (i + 1) % columns) for i in range(columns)]
    faces += [(0, 1 + j, 1 + i) for i, j in sides]
    for low in range(1, top - columns, columns):
        for i, j in sides:
            faces += [(low + i, low + j, low + columns + j)]
            faces += [(low + i, low + columns + j, low + columns + i)]
    faces += [(top - columns + i, top - columns + j, top) for i, j in sides]
    return vertices, faces


def encode(form, vertices, faces):
    if form == "stl":
        packed = [struct.pack("<3f", *v) for v in vertices]
        records = (bytes(12) + packed[a] + packed[b] + packed[c] + bytes(2) for a, b, c in faces)
        return bytes(80) + struct.pack("<I", len(faces)) + b"".join(records)
    if form == "ply":
        header = f"ply\nformat binary_little_endian 1.0\nelement vertex {len(vertices)}\n"
        header += "".join(f"property float {name}\n" for name in "xyz")
        header += "".join(f"property uchar {name}\n" for name in ["red", "green", "blue"])
        header += f"element face {len(faces)}\nproperty list uchar int vertex_indices\nend_header\n"
        body = [struct.pack("<3f3B", *v, 230, 220, 200) for v in vertices]
        return header.encode() + b"".join(body + [struct.pack("<B3i", 3, *f) for f in faces])
    if form == "obj":
        lines = ["v %.6f %.6f %.6f\n" % tuple(v) for v in vertices]
        return "".join(lines + [f"f {a + 1} {b + 1} {c + 1}\n" for a, b, c in faces]).encode()

    corners = ["      vertex %e %e %e\n" % tuple(v) for v in vertices]
    facets = (
        "  facet normal %e %e %e\n    outer loop\n" % normal(vertices[a], vertices[b], vertices[c])
        + f"{corners[a]}{corners[b]}{corners[c]}    endloop\n  endfacet\n"
        for a, b, c in faces
    )
    return ("solid tooth\n" + "".join(facets) + "endsolid tooth\n").encode()


def normal(a, b, c):
    u, v = [q - p for p, q in zip(a, b)], [q - p for p, q in zip(a, c)]
    cross = u[1] * v[2] - u[2] * v[1], u[2] * v[0] - u[0] * v[2], u[0] * v[1] - u[1] * v[0]
    return tuple(part / (math.hypot(*cross) or 1) for part in cross)


def write_tooth(number):
    rng = random.Random(number)
    flaw, form = FLAWS[number % 3], FORMATS[number % 10]
    point = make_shape(rng, rng.random() < 0.6, flaw)
    is_smooth = flaw is None or rng.random() < 0.3
    vertices, faces = make_mesh(rng, point, rng.uniform(150_000, 500_000), is_smooth)
    if (number + number // 10) % 2:
        rng.shuffle(faces)

    name = os.path.join(sys.argv[1], f"{number:02}")
    with open(f"{name}.{'stl' if form == 'text' else form}", "wb") as file:
        file.write(encode(form, vertices, faces))
    size = rng.randint(300, 800)
    with open(f"{name}.pts", "w") as file:
        file.writelines("%.6f %.6f %.6f\n" % point(2, math.tau * i / size) for i in range(size))


if __name__ == "__main__":
    os.makedirs(sys.argv[1], exist_ok=True)
    multiprocessing.Pool().map(write_tooth, range(50))
