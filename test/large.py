#!/usr/bin/env python3
"""Runs the built program, $PROGRAM, on large sheets whose history is known.

Each frame is flipped, recolored and pasted into its own cell. Some are then touched up, some are
left out of the sheet, and some lose their source. To time other sizes, pass KIND CELL COLUMNS.
"""
import os
import random
import re
import shutil
import subprocess
import sys
import time

COLORS = range(1, 17)


def run_program(args, timeout=None):
    return subprocess.run([os.environ["PROGRAM"], *args], capture_output=True, text=True, timeout=timeout)


def timed_run(label, args, timeout=60):
    start = time.monotonic()
    run = run_program(args, timeout)
    print(f"{label}: {time.monotonic() - start:.1f} s")
    return run


def draw(rng, kind, size):
    """A tile is opaque and fills its cell. A sprite is a heap of discs with a margin around it."""
    is_tile = kind == "tiles"
    colors = rng.sample(COLORS, 6)
    rows = [[colors[0] if is_tile else 0] * size for _ in range(size)]
    edge = 0 if is_tile else 1
    for _ in range(24):
        cx, cy = (rng.randrange(size) if is_tile else rng.randrange(size // 4, size * 3 // 4) for _ in "xy")
        radius, color = rng.uniform(1, size / 4), rng.choice(colors)
        for y in range(edge, size - edge):
            for x in range(edge, size - edge):
                if (x - cx) ** 2 + (y - cy) ** 2 <= radius**2:
                    rows[y][x] = color
    return rows


def disguise(rng, rows):
    palette = [0] + rng.sample(COLORS, len(COLORS))
    across, down = rng.choice([1, -1]), rng.choice([1, -1])
    return [[palette[color] for color in row[::across]] for row in rows[::down]]


def visible_points(rows):
    return [(x, y) for y, row in enumerate(rows) for x, color in enumerate(row) if color]


def touch_up(rng, rows):
    """Repaints three pixels of the commonest color, which no recoloring can explain."""
    points = visible_points(rows)
    commonest = max(COLORS, key=[rows[y][x] for x, y in points].count)
    for x, y in rng.sample([(x, y) for x, y in points if rows[y][x] == commonest], 3):
        rows[y][x] = 99


def save(name, rows):
    with open(name, "w") as file:
        file.writelines(" ".join(map(str, row)) + "\n" for row in rows)


def check(kind, size, columns):
    rng = random.Random(1)
    sheet = [[0] * (size * columns) for _ in range(size * columns)]
    expected = {}
    for cell in range(columns**2):
        name, left, top = f"frame{cell}", cell % columns * size, cell // columns * size
        frame = draw(rng, kind, size)
        save(name, frame)
        if cell % 100 == 7:
            expected[name] = "not found"
            continue

        pasted = disguise(rng, frame)
        is_touched_up = cell % 10 == 3
        if is_touched_up:
            touch_up(rng, pasted)
        for y, row in enumerate(pasted):
            sheet[top + y][left : left + size] = row
        if cell % 100 != 50:
            xs, ys = zip(*visible_points(pasted))
            verdict = "near" if is_touched_up else "exact"
            expected[name] = rf"{verdict} match.*\n  at {left + min(xs)},{top + min(ys)} .*\n"
            expected[name] += "    3 changed pixels" if is_touched_up else "(?! )"

    save("sheet", sheet)
    run = timed_run(f"{len(expected)} {kind} in {len(sheet)}x{len(sheet)}", ["sheet", *expected], timeout=None)
    assert run.returncode == 1, run.stderr
    for name, pattern in expected.items():
        assert re.search(rf"\n{name}: {pattern}", run.stdout), f"{name}: expected {pattern}"
    assert "Sheet regions with no source:" in run.stdout
    check_carrying(expected, run.stdout)

    save("sheet", [[color or 255 for color in row] for row in sheet])
    check_carrying(expected, run.stdout, "--sheet-transparent", "255")


def check_carrying(expected, report, *options):
    """Either option carries every touch-up, and leaves no near match."""
    names, near = list(expected), [name for name in expected if expected[name].startswith("near")]
    shutil.rmtree("copies", ignore_errors=True)
    os.mkdir("copies")
    adopted = [f"copies/frames/{name}" if name in near else name for name in names]
    for option, path, files in [
        ("--new-frames", "copies/frames", ["sheet", *adopted]),
        ("--new-sheet", "copies/sheet", ["copies/sheet", *names]),
    ]:
        run = timed_run(f"  with {' '.join([*options, option])}", [*options, option, path, "sheet", *names], timeout=None)
        assert run.returncode == 1 and run.stdout.startswith(report), run.stderr
        assert run.stdout.endswith(f"Wrote {path}: {len(near)} carried, 0 skipped.\n"), run.stdout[len(report) :]
        run = run_program([*options, *files])
        assert " 0 near, " in run.stdout, run.stderr or run.stdout[-100:]


def check_packed(count, size, width):
    """Each unedited sprite drops as far as it goes without touching, so many boxes overlap."""
    rng = random.Random(1)
    sheet, depths, expected = {}, [0] * (width + 2), {}
    while len(expected) < count:
        frame = draw(rng, "sprites", size)
        pasted = disguise(rng, frame)
        points = visible_points(pasted)
        if not is_one_piece(points):
            continue
        top, left = min((max(0, *(depths[left + x + 1] - y for x, y in points)), left) for left in range(0, width - size, 4))
        for x, y in points:
            sheet[left + x, top + y] = pasted[y][x]
            for column in range(left + x, left + x + 3):
                depths[column] = max(depths[column], top + y + 2)
        name = f"packed{len(expected)}"
        save(name, frame)
        xs, ys = zip(*points)
        expected[name] = rf"exact match.*\n  at {left + min(xs)},{top + min(ys)} "

    save("sheet", [[sheet.get((x, y), 0) for x in range(width)] for y in range(max(depths))])
    run = timed_run(f"{count} packed sprites in {width}x{max(depths)}", ["sheet", *expected])
    assert run.returncode == 0, run.stderr or run.stdout[-100:]
    for name, pattern in expected.items():
        assert re.search(rf"\n{name}: {pattern}", run.stdout), f"{name}: expected {pattern}"


def is_one_piece(points):
    unseen, todo = set(points[1:]), points[:1]
    while todo:
        x, y = todo.pop()
        met = unseen & {(x + dx, y + dy) for dx in (-1, 0, 1) for dy in (-1, 0, 1)}
        unseen -= met
        todo += met
    return not unseen


def check_flat_tiles(size, columns):
    """Every frame wants the same place. A whole search after each loss would take minutes."""
    save("sheet", [[3] * (size * columns)] * (size * columns))
    names = [f"flat{cell}" for cell in range(columns**2)]
    for name in names:
        save(name, [[3] * size] * size)
    run = timed_run(f"{len(names)} flat tiles", ["sheet", *names])
    assert run.returncode == 0, run.stderr
    for cell, name in enumerate(names):
        assert f"\n{name}: exact match\n  at {cell % columns * size},{cell // columns * size} " in run.stdout, name


def check_repeated_tiles(size, columns, colors):
    """A level of flat tiles, each of which fills many cells."""
    save("sheet", [[1 + (x // size + y // size) % colors for x in range(size * columns)] for y in range(size * columns)])
    names = [f"color{color}" for color in range(1, colors + 1)]
    for color, name in enumerate(names, 1):
        save(name, [[color] * size] * size)
    run = timed_run(f"{colors} flat tiles in {columns**2} cells", ["sheet", *names])
    assert run.returncode == 0, run.stderr
    assert run.stdout.count(", not flipped, same colors\n") == columns**2


def check_terrain(size, columns):
    """Rows of sky and ground take turns, so the horizon fits at every pixel along each border."""
    sky, ground = [[1] * size] * size, [[2] * size] * size
    horizon = sky[: size // 2] + ground[size // 2 :]
    sheet = [[1 + y // size % 2] * (size * columns) for y in range(size * columns)]
    for y, row in enumerate(horizon):
        sheet[y][:size] = row
    for name, rows in [("sheet", sheet), ("sky", sky), ("ground", ground), ("horizon", horizon)]:
        save(name, rows)
    run = timed_run(f"a horizon that fits across {columns**2} cells", ["sheet", "sky", "ground", "horizon"])
    assert run.returncode == 0, run.stderr or run.stdout[-100:]
    assert run.stdout.count("\n  at ") == columns**2


def check_slid_planks(across, down):
    """Every plank slides into the knot beside it, so thousands of variants have a rival."""
    knot, plank, worn = (
        [[int(pixel) for pixel in row] for row in sketch.split("/")]
        for sketch in ["111111/222222/344333/144111/222222/333333", "111111/222222/333333/111111/222222/333333", "111111/229222/333333/111111/222229/333333"]
    )
    save("knot", knot)
    save("plank", plank)
    save("sheet", ([(a + b) * across for a, b in zip(knot, worn)] + [[0] * (12 * across)] * 6) * down)
    run = timed_run(f"{across * down} planks with a rival", ["--new-sheet", "planks", "sheet", "knot", "plank"])
    assert run.stdout.count(": may belong at 6,0\n") == across * down, run.stderr or run.stdout[-100:]
    assert run.stdout.endswith(f"Wrote planks: 0 carried, {across * down} skipped.\n")


def check_plain_background(size, columns, present, absent):
    """The sheet's spare cells are the tiles' background, so a tile that it lacks is near to
    every place there. The time mustn't be that of scoring them all, again after each loss."""
    rng = random.Random(1)
    sheet = [[1] * (size * columns) for _ in range(size * columns)]
    names = [f"tile{cell}" for cell in range(present + absent)]
    for cell, name in enumerate(names):
        tile = [[1] * size for _ in range(size)]
        for _ in range(6):
            left, top, color = rng.randrange(size - 4), rng.randrange(size - 4), rng.choice(COLORS[1:])
            for row in tile[top : top + rng.randint(1, 4)]:
                row[left : left + 4] = [color] * 4
        save(name, tile)
        if cell < present:
            for y, row in enumerate(tile):
                sheet[cell // columns * size + y][cell % columns * size : (cell % columns + 1) * size] = row

    save("sheet", sheet)
    run = timed_run(f"{absent} absent tiles of {size}x{size} on a plain background", ["sheet", *names])
    assert run.returncode == 1, run.stderr
    assert f": {present} exact, " in run.stdout
    for cell, name in enumerate(names[:present]):
        assert f"\n{name}: exact match\n  at {cell % columns * size},{cell // columns * size} " in run.stdout, name


if len(sys.argv) > 1:
    check(sys.argv[1], int(sys.argv[2]), int(sys.argv[3]))
else:
    check("sprites", 32, 16)
    check("tiles", 16, 16)
    check_packed(480, 24, 448)
    check_flat_tiles(4, 16)
    check_flat_tiles(16, 16)
    check_repeated_tiles(4, 128, colors=16)
    check_terrain(8, 64)
    check_slid_planks(42, 42)
    check_plain_background(16, 24, present=128, absent=256)
    check_plain_background(32, 12, present=64, absent=64)
    check_plain_background(128, 4, present=1, absent=8)
