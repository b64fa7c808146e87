#!/usr/bin/env python3
"""Packs made-up block models with the built program, $PROGRAM, and checks every answer against the
rules in README.md and NOTES.md, in exact arithmetic and with none of the program's code."""
import decimal
import itertools
import math
import os
import random
import re
import subprocess
from collections import namedtuple
from decimal import Decimal
from pathlib import Path

# Nothing here is rounded by accident.
decimal.getcontext().prec = 100
decimal.getcontext().traps[decimal.Inexact] = True

MAX_GRADE = 2**32 - 1
HEADER = "x,y,z,rock,grade,density"

# A grade counts units of the last decimal, and is None if the cell is unestimated.
Cell = namedtuple("Cell", "x y z rock grade density")
Model = namedtuple("Model", "sizes decimals cutoff tolerance cells lumps_waste", defaults=[False])


def draw_length(rng, most):
    units = rng.choice([1, 25_000, 100_000, most * 10_000, rng.randint(1, most * 10_000)])
    return Decimal(units) / 10_000


def draw_model(rng, sizes, counts):
    """Cells are in the order that `unpack` prints, and numbers are often at their limits."""
    axes = []
    for size, count in zip(sizes, counts):
        lowest, highest = Decimal(-(10**8)), 10**8 - (count - 1) * size
        start = rng.choice([lowest, highest, -size, Decimal("-1.2345")])
        axes.append([start + i * size for i in range(count)])
    densities = {rock: draw_length(rng, 30) for rock in ("basalt", "oxide", "skarn")}
    least = rng.choice([0, 0, 495, MAX_GRADE - 9])
    air, change = rng.choice([0, 0.1, 0.6]), rng.choice([0.1, 0.8])

    cells, rock, grade = [], "skarn", rng.choice([None, least])
    for z, y, x in itertools.product(*reversed(axes)):
        if rng.random() < change / 3:
            rock = rng.choice(list(densities))
        if rng.random() < change:
            grade = None if rng.random() < 0.25 else least + rng.randint(0, 9)
        if not cells or rng.random() >= air:
            cells.append(Cell(x, y, z, rock, grade, densities[rock]))
    return Model(sizes, rng.randint(0, 6), least + rng.choice([0, 5]), rng.randint(0, 9), cells)


def short(length):
    return format(length.normalize() + 0, "f")


def fixed(model, grade):
    return format(Decimal(grade).scaleb(-model.decimals), f".{model.decimals}f")


def half_up(numerator, denominator=1):
    return int((2 * numerator + denominator) // (2 * denominator))


def weigh(model, cells):
    """Returns the exact tonnes, and the exact metal in a grade's units."""
    volume = math.prod(model.sizes)
    return (
        volume * sum(cell.density for cell in cells),
        volume * sum(cell.density * cell.grade for cell in cells if cell.grade is not None),
    )


def figures(model, cells):
    tonnes, metal = weigh(model, cells)
    grade = fixed(model, half_up(metal, tonnes)) if cells else "-"
    return [f"{half_up(tonnes):,}", grade, f"{half_up(metal, 10**model.decimals):,}"]


def exact_figures(model, cells):
    tonnes, metal = weigh(model, cells)
    return [tonnes, metal.scaleb(-model.decimals)]


def classes(model, cells):
    estimated = [cell for cell in cells if cell.grade is not None]
    return {
        "ore": [cell for cell in estimated if cell.grade >= model.cutoff],
        "waste": [cell for cell in estimated if cell.grade < model.cutoff],
        "estimated": estimated,
        "unestimated": [cell for cell in cells if cell.grade is None],
    }


def grouped(cells, key):
    groups = {}
    for cell in cells:
        groups.setdefault(key(cell), []).append(cell)
    return groups


def flattened(before, after):
    if not before:
        return "-"
    given, kept = (
        len(cells) * sum(cell.grade**2 for cell in cells) - sum(cell.grade for cell in cells) ** 2
        for cells in (before, after)
    )
    if given == kept:
        return "0.00%"
    if 10_000 * (given - kept) < given:
        return "<0.01%"
    return f"{Decimal(half_up(10_000 * (given - kept), given)) / 100:.2f}%"


def totals_row(model, cells):
    ore, waste, estimated, unestimated = (figures(model, c) for c in classes(model, cells).values())
    return [*ore, waste[0], unestimated[0], estimated[2]]


def closing_rows(model, before, after):
    given, unpacked = classes(model, before), classes(model, after)
    rows = [[name, f"{len(cells):,}", *figures(model, cells)] for name, cells in given.items()]
    for row in rows[:3]:
        row.append(flattened(given[row[0]], unpacked[row[0]]))
    rows[3][3:] = ["-", "-", "-"]
    changes = [abs(a.grade - b.grade) for a, b in zip(given["estimated"], unpacked["estimated"])]
    return rows + [[f"Largest change to a grade: {fixed(model, max(changes, default=0))}"]]


def run(*arguments):
    command = [os.environ["PROGRAM"], *map(str, arguments)]
    return subprocess.check_output(command, text=True, stderr=subprocess.PIPE)


def tables(output):
    """Returns the rows of each table after the heading, without its titles."""
    parts = output.split("\n\n")[1:]
    return [[re.split("  +", line) for line in part.splitlines()[1:]] for part in parts]


def pack(model, lines):
    Path("model.csv").write_text("\n".join([HEADER, *lines]))
    return run(
        *("pack", "model.csv", "--out", "model.ore", "--decimals", model.decimals),
        *("--cell", ",".join(map(short, model.sizes))),
        *("--cutoff", fixed(model, model.cutoff), "--tolerance", fixed(model, model.tolerance)),
        *(["--lump-waste"] if model.lumps_waste else []),
    )


def csv_line(model, cell, unestimated=""):
    grade = unestimated if cell.grade is None else fixed(model, cell.grade)
    return ",".join([*map(short, cell[:3]), cell.rock, grade, short(cell.density)])


def check_unpacked(model):
    header, *lines = run("unpack", "model.ore").splitlines()
    assert header == HEADER
    unpacked = []
    for before, line in zip(model.cells, lines, strict=True):
        after = before
        if before.grade is not None:
            after = before._replace(grade=int(line.split(",")[4].replace(".", "")))
            assert (after.grade >= model.cutoff) == (before.grade >= model.cutoff), line
            if before.grade >= model.cutoff or not model.lumps_waste:
                assert abs(after.grade - before.grade) <= model.tolerance, line
        assert line == csv_line(model, after), line
        unpacked.append(after)

    given, dealt = (grouped(cells, lambda c: (c.z, c.rock)) for cells in (model.cells, unpacked))
    for key, cells in given.items():
        before, after = classes(model, cells), classes(model, dealt[key])
        assert all(weigh(model, before[name]) == weigh(model, after[name]) for name in before), key
    return unpacked


def check_boxes(model):
    lines = run("boxes", "model.ore").splitlines()[1:]
    totals = [sum(Decimal(line.split(",")[column] or 0) for line in lines) for column in (7, 9)]
    assert totals == exact_figures(model, model.cells), totals

    unclaimed = {cell[:3]: cell for cell in model.cells}
    for line in lines:
        *lengths, rock, tonnes, grade, metal = line.split(",")
        numbers = [Decimal(length) for length in lengths]
        assert [short(number) for number in numbers] == lengths, line
        axes = [
            [middle - span / 2 + size / 2 + i * size for i in range(int(span / size))]
            for middle, span, size in zip(numbers[:3], numbers[3:], model.sizes)
        ]
        cells = [unclaimed.pop(centroid) for centroid in itertools.product(*axes)]
        assert all(cell.rock == rock for cell in cells), line
        assert all((cell.grade is None) == (grade == "") for cell in cells), line
        exact_tonnes, exact_metal = map(short, exact_figures(model, cells))
        expected = [exact_tonnes, figures(model, cells)[1], exact_metal]
        assert [tonnes, grade, metal] == (expected if grade else [expected[0], "", ""]), line
    assert not unclaimed


def check_tables(model, unpacked, packing, rng):
    given, dealt = (grouped(cells, lambda cell: cell.z) for cells in (model.cells, unpacked))
    height = model.sizes[2]
    rows = []
    for level in range(int((max(given) - min(given)) / height) + 1):
        z = min(given) + level * height
        before, after, floor = given.get(z, []), dealt.get(z, []), z - height / 2
        closing = closing_rows(model, before, after)
        rows.append([short(floor), *totals_row(model, before), closing[2][-1]])

        above = rng.choice([0, height / 2, height - Decimal("1e-9")])
        output = run("bench", "model.ore", short(floor + above))
        assert output.startswith(f"Bench {short(floor)}, cutoff {fixed(model, model.cutoff)},")
        assert output.splitlines()[0].endswith(", waste lumped") == model.lumps_waste
        rocks = sorted(grouped(before, lambda cell: cell.rock).items())
        expected = [[[rock, *totals_row(model, cells)] for rock, cells in rocks], closing]
        assert tables(output) == expected, (output, expected)

    closing = closing_rows(model, model.cells, unpacked)
    assert tables(run("report", "model.ore")) == [rows, closing]
    grades = [cell.grade for cell in model.cells if cell.grade is not None]
    highest = fixed(model, max(grades)) if grades else "-"
    assert tables(packing)[1] == [*closing, [f"Highest grade: {highest}"]]


def check(model, rng):
    lines = [csv_line(model, cell, rng.choice(["", "-1", "-99.0"])) for cell in model.cells]
    rng.shuffle(lines)
    packing = pack(model, lines)
    check_boxes(model)
    check_tables(model, check_unpacked(model), packing, rng)


def check_packing_again(model):
    """The rows' order doesn't change the file, and what `unpack` prints can be packed."""
    packed, unpacked = Path("model.ore").read_bytes(), run("unpack", "model.ore")
    pack(model, [csv_line(model, cell) for cell in model.cells])
    assert Path("model.ore").read_bytes() == packed
    pack(model._replace(tolerance=0), unpacked.splitlines()[1:])
    assert run("unpack", "model.ore") == unpacked


def check_and_fill_gaps(model):
    """Cells that share a step are refused. Returns the model with a cell that breaks each step."""
    for axis, size in enumerate(model.sizes):
        lowest, name = min(model.cells, key=lambda cell: cell[axis]), "xyz"[axis]
        step = math.gcd(*(int((cell[axis] - lowest[axis]) / size) for cell in model.cells))
        if step < 2:
            continue
        try:
            pack(model, [csv_line(model, cell) for cell in model.cells])
        except subprocess.CalledProcessError as refusal:
            assert (refusal.returncode, refusal.stdout) == (1, "")
            assert refusal.stderr.endswith(f" every {short(step * size)} m along {name}\n")
        else:
            raise AssertionError(f"a step of {step} along {name} was accepted")
        cells = [*model.cells, lowest._replace(**{name: lowest[axis] + size})]
        model = model._replace(cells=sorted(cells, key=lambda cell: (cell.z, cell.y, cell.x)))
    return model


def main():
    for seed in range(200):
        print(f"seed {seed}")
        rng = random.Random(seed)
        sizes = [draw_length(rng, 1000) if seed % 10 else Decimal(1000) for _ in range(3)]
        model = draw_model(rng, sizes, [rng.randint(1, most) for most in (6, 4, 11)])
        model = check_and_fill_gaps(model)
        check(model, rng)
        check_packing_again(model)
        check(model._replace(lumps_waste=True, tolerance=rng.choice([0, 1, 3])), rng)

    # This one is read in several pieces.
    rng = random.Random(1)
    check(draw_model(rng, [Decimal("6.25"), Decimal(10), Decimal("2.5")], [100, 80, 20]), rng)


if __name__ == "__main__":
    main()
