#!/usr/bin/env python3
# Measures the memory of builds of very many files, and fails if one takes more than README.md says.
# Set PROGRAM to the built program's full path.
import os
import subprocess
import sys
import tempfile

MIB = 1 << 20
EXTRA = 5 * MIB


def peak_of(budget, sources):
    command = [os.environ["PROGRAM"], "build", "-i", "case", "-m", str(budget), *sources]
    timed = ["time", "-o", "peak", "-f", "%M", *command]
    subprocess.run(timed, check=True, stdout=subprocess.DEVNULL)
    with open("peak") as file:
        return int(file.read()) << 10


def is_within(label, peak, allowed):
    print(f"{label}: {peak / MIB:.1f} MiB, of {allowed / MIB:.1f} allowed", flush=True)
    return peak <= allowed


def measure(count, name_size, budgets):
    os.mkdir("dump")
    paths = [f"dump/{number:0{name_size}}" for number in range(count)]
    for number, path in enumerate(paths):
        with open(path, "w") as file:
            file.write((f"doc {number} text\n" * 30)[:300])

    results = []
    for budget in budgets:
        label = f"{count} names of {name_size} bytes, with {budget >> 10}K"
        allowed = budget + count * (70 + name_size) + EXTRA
        results.append(is_within(f"{label}, as a folder", peak_of(budget, ["dump"]), allowed))

        # The system limits the size of a command line.
        if sum(len(path) + 9 for path in paths) < 0.95 * os.sysconf("SC_ARG_MAX"):
            names = sum(800 + 10 * len(path) for path in paths)
            allowed = max(budget, names + min(budget, 4 * MIB)) + EXTRA
            results.append(is_within(f"{label}, one by one", peak_of(budget, paths), allowed))
    return all(results)


def in_new_folder(*case):
    with tempfile.TemporaryDirectory() as folder:
        os.chdir(folder)
        return measure(*case)


BUDGETS = [64 << 10, 16 * MIB, 48 * MIB]
CASES = [(10_000, 9), (40_000, 9), (95_000, 5), (16_000, 90), (7000, 250), (100_000, 90)]
sys.exit(0 if all([in_new_folder(*case, BUDGETS) for case in CASES]) else 1)
