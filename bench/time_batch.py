"""Times programs on the teeth of make_batch.py: time_batch.py FOLDER PROGRAM...

The programs take turns, and each has to write exactly what the first one does.
"""
import collections
import glob
import hashlib
import os
import statistics
import subprocess
import sys
import time

ROUNDS = 5
folder, programs = sys.argv[1], sys.argv[2:]
model = os.path.join(folder, "model")


def run(mesh, *command):
    """Returns the milliseconds, the standard error, and all that was written."""
    command += ("find", mesh, mesh[:-3] + "pts", "-o", model, "--axis", "0,0,1")
    start = time.perf_counter()
    child = subprocess.run(command, capture_output=True, check=True)
    taken = time.perf_counter() - start
    with open(model, "rb") as file:
        written = child.stdout, child.stderr, hashlib.file_digest(file, "sha1").digest()
    os.remove(model)
    os.sync()
    return 1000 * taken, child.stderr, written


def kind_of(mesh):
    with open(mesh, "rb") as file:
        return "text stl" if file.read(5) == b"solid" else mesh[-3:]


times = collections.defaultdict(collections.Counter)
peaks = collections.defaultdict(list)
for mesh in sorted(glob.glob(os.path.join(folder, "??.*"))):
    if mesh.endswith(".pts"):
        continue
    rounds = [[run(mesh, program) for program in programs] for _ in range(ROUNDS)]
    for program, runs in zip(programs, zip(*rounds)):
        if any(written != rounds[0][0][2] for _, _, written in runs):
            print(f"{program} differs on {mesh}")
        times[program][kind_of(mesh)] += statistics.median(taken for taken, _, _ in runs)
        peaks[program].append(int(run(mesh, "time", "-f", "%M", program)[1]) / 1024)

for program in programs:
    parts = ", ".join(f"{kind} {taken:.0f}" for kind, taken in times[program].items())
    memory = f"peak {statistics.mean(peaks[program]):.0f} MB, at most {max(peaks[program]):.0f}"
    print(f"{program}: {times[program].total():.0f} ms ({parts}), {memory}")
