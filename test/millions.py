#!/usr/bin/env python3
"""Packs a made-up deposit of two million cells with the built program, $PROGRAM, and checks its
boxes, totals and report against the cells, with none of the program's code."""
import math
import os
import random
import subprocess
import time
from fractions import Fraction
from pathlib import Path

CUTOFF, TOLERANCE = 400, 100


def make_deposit(width, depth, height):
    """Yields x, y, z, rock and metal for a dipping ore body with noisy grades, under hills."""
    rng = random.Random(1)
    for z in range(height):
        for y in range(depth):
            for x in range(width):
                east, north, up = x / width, y / depth, z / height
                cover = 0.9 + 0.1 * math.sin(7 * east) * math.cos(5 * north) - up
                if cover < 0:
                    continue
                distance = math.hypot(
                    (east - 0.3 - 0.4 * up) / 0.2, (north - 0.5) / 0.3, (up - 0.45) / 0.45
                ) + 0.1 * math.sin(23 * north + 9 * up)
                grade = 2000 * math.exp(-1.5 * distance**2)
                metal = int(grade * rng.lognormvariate(0, 0.15)) if grade > 1 else 0
                if cover < 0.06:
                    rock = "oxide"
                elif distance < 1.2:
                    rock = "porphyry" if distance < 0.7 else "skarn"
                else:
                    rock = "basalt" if east + 0.3 * north < 0.6 else "limestone"
                yield x, y, z, rock, metal


def write_csv(path, cells):
    with open(path, "w") as file:
        file.write("x,y,z,rock,metal\n")
        file.writelines("%d,%d,%d,%s,%d\n" % cell for cell in cells)


def run(*arguments):
    start = time.monotonic()
    output = subprocess.check_output([os.environ["PROGRAM"], *map(str, arguments)], text=True)
    print(f"{arguments[0]}: {time.monotonic() - start:.2f} s")
    return output.splitlines()


def check_ditto_marks():
    """Ditto marks far into the file are refused by the first one's line, wherever they close."""
    packed = Path("deposit.ore").read_bytes()
    lines = Path("deposit.csv").read_text().splitlines()
    for marked in ([1_500_000], [1_500_000, 1_500_001], [3, len(lines)]):
        damaged = lines.copy()
        for line in marked:
            damaged[line - 1] = '0,0,-1,",5'
        Path("ditto.csv").write_text("\n".join(damaged))
        command = [os.environ["PROGRAM"], "pack", "ditto.csv", "-o", "deposit.ore", "--cutoff", "1"]
        refusal = subprocess.run(command, capture_output=True, text=True)
        assert (refusal.returncode, refusal.stdout) == (1, ""), marked
        assert refusal.stderr == f"orebox: line {marked[0]}: a quote isn't closed\n", marked
        assert Path("deposit.ore").read_bytes() == packed, marked


def rows_by_label(lines):
    rows = [line.replace(",", "").split() for line in lines if line]
    return {row[0]: row[1:] for row in rows}


def check_boxes(cells, tolerance, lumps_waste=False):
    unclaimed = {cell[:3]: cell[3:] for cell in cells}
    for line in run("boxes", "deposit.ore")[1:]:
        *numbers, rock, total = line.split(",")
        x0, y0, z0, width, depth, height = map(int, numbers)
        footprint = [(x, y) for y in range(y0, y0 + depth) for x in range(x0, x0 + width)]
        metals = []
        for z in range(z0, z0 + height):
            layer = [unclaimed.pop((x, y, z)) for x, y in footprint]
            assert all(name == rock for name, _ in layer), line
            assert sum(metal for _, metal in layer) * height == int(total), line
            metals += [metal for _, metal in layer]
        assert (min(metals) >= CUTOFF) == (max(metals) >= CUTOFF), line
        if max(metals) >= CUTOFF or not lumps_waste:
            assert max(metals) - min(metals) <= tolerance, line
    assert not unclaimed


def totals_row(cells):
    ore = [metal for *_, metal in cells if metal >= CUTOFF]
    waste = [metal for *_, metal in cells if metal < CUTOFF]
    return [str(n) for n in (len(ore), sum(ore), len(waste), sum(waste), sum(ore + waste))]


def check_benches(cells, report):
    benches = {}
    for cell in cells:
        benches.setdefault(cell[2], []).append(cell)
    for z, bench in benches.items():
        assert report[str(z)][:5] == totals_row(bench), z
    for z in (0, 23, 24, max(benches)):
        rows = rows_by_label(run("bench", "deposit.ore", z))
        for rock in {cell[3] for cell in benches[z]}:
            assert rows[rock] == totals_row([cell for cell in benches[z] if cell[3] == rock]), z


def variance(values):
    count = len(values)
    return Fraction(sum(v * v for v in values), count) - Fraction(sum(values), count) ** 2


def check_variation(cells, report):
    unpacked = [int(line.rsplit(",", 1)[1]) for line in run("unpack", "deposit.ore")[1:]]
    assert len(unpacked) == len(cells)
    pairs = [(cell[4], after) for cell, after in zip(cells, unpacked)]
    assert int(report["Largest"][-1]) == max(abs(before - after) for before, after in pairs)
    groups = {
        "ore": [pair for pair in pairs if pair[0] >= CUTOFF],
        "waste": [pair for pair in pairs if pair[0] < CUTOFF],
        "all": pairs,
    }
    for label, group in groups.items():
        before, after = (variance([pair[i] for pair in group]) for i in (0, 1))
        expected = ["%.2f" % before, "%.2f" % after, "%.2f%%" % (100 * (1 - after / before))]
        assert report[label][2:] == expected, (label, expected)


def check_lumped_waste(cells):
    """With exact ore, lumping the waste saves over half of the file."""
    packing = ("pack", "deposit.csv", "-o", "deposit.ore", "--cutoff", CUTOFF, "--tolerance", 0)
    run(*packing)
    exact_size = os.path.getsize("deposit.ore")
    run(*packing, "--lump-waste")
    assert os.path.getsize("deposit.ore") < exact_size / 2

    report = rows_by_label(run("report", "deposit.ore"))
    check_boxes(cells, tolerance=0, lumps_waste=True)
    check_benches(cells, report)
    check_variation(cells, report)


def main():
    cells = list(make_deposit(220, 180, 60))
    assert len(cells) > 2_000_000
    write_csv("deposit.csv", cells)
    run("pack", "deposit.csv", "-o", "deposit.ore", "--cutoff", CUTOFF, "--tolerance", TOLERANCE)
    check_ditto_marks()

    bits_per_cell = 8 * os.path.getsize("deposit.ore") / len(cells)
    print(f"{len(cells)} cells, at {bits_per_cell:.2f} bits each")
    assert bits_per_cell < 3

    report = rows_by_label(run("report", "deposit.ore"))
    check_boxes(cells, TOLERANCE)
    check_benches(cells, report)
    check_variation(cells, report)

    check_lumped_waste(cells)
    os.remove("deposit.csv")


if __name__ == "__main__":
    main()
