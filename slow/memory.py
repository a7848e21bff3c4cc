#!/usr/bin/env python3
"""Measures a build's peak memory on listings of four million objects, in many shapes, and fails if
any takes over a tenth more than it did when it was last measured. It also draws some heaps, and fails if
one takes much beyond its graph. It needs GNU time.

    slow/memory.py PROGRAM
"""
import os
import random
import subprocess
import sys
import tempfile

N = 4_000_000
LONG = 80_000_000  # The size of a very long word.


def scattered(number):
    return number * 0x9E3779B97F4A7C15 % 2**64


def list_of(name=lambda i: "Node", address=lambda i: i):
    yield f"root {address(0)}\n"
    for i in range(N - 1):
        yield f"{address(i)} {name(i)} {address(i + 1)}\n"
    yield f"{address(N - 1)} {name(N - 1)}\n"


def graph(references, roots=(0,)):
    for root in roots:
        yield f"root {root}\n"
    for i in range(N):
        yield f"{i} Node {' '.join(str(to) for to in references(i) if 0 <= to < N)}\n"


def long_word(start, letter, end):
    yield start
    for _ in range(LONG // 1000):
        yield letter * 1000
    yield end


def array():
    yield "root 0\n0 Array"
    for i in range(1, N):
        yield f" {i}"
    for i in range(1, N):
        yield f"\n{i} Item"


def two_way(i):
    return [i - 1, i + 1]


def behind_passage(i):
    return [i + 1] if i < N // 40 else [scattered(3 * i + k) % (N - 3) for k in range(3)]


def short_lists(i):
    return [i + 1] if i % 16 < 15 else []


def list_of_lists(i):
    return [i + 1, i + 16] if i % 16 == 0 else short_lists(i)


def list_of_arrays(i):
    return range(i + 1, i + 9) if i % 8 == 0 else []


def grid(i):
    return [i + 1, i + 2000] if i % 2000 < 1999 else [i + 2000]


def two_tables(i):
    """Two lists each lead to a table of the same objects. With shortcuts, the later is met first."""
    step = N // 40
    if i == 0:
        return [1, step + 1]
    if i == step:
        return range(5 * step + 1, N)
    if i == 3 * step:
        return [*range(N - 1, 5 * step, -1), i + 1]
    return [i + 1] if i < 5 * step else []


# Each shape's name, the megabytes that it took on four cores, and its lines.
SHAPES = [
    ("a list", 105, list_of()),
    ("a list at sparse addresses", 165, list_of(address=scattered)),
    ("a list with a class for each object", 245, list_of(name=lambda i: f"C{i}")),
    ("a doubly linked list", 156, graph(two_way)),
    ("an array", 116, array()),
    ("every object a root", 114, graph(lambda i: [], roots=range(N))),
    ("a list whose objects are all roots", 169, graph(lambda i: [i + 1], roots=range(N))),
    ("lists of 16", 110, graph(short_lists, roots=range(0, N, 16))),
    ("a list of lists of 16", 100, graph(list_of_lists)),
    ("a list of arrays of 8", 124, graph(list_of_arrays)),
    ("a binary tree", 108, graph(lambda i: [2 * i + 1, 2 * i + 2])),
    ("a grid", 153, graph(grid)),
    ("random references behind a passage", 168, graph(behind_passage)),
    ("two tables of the same objects, behind lists", 157, graph(two_tables)),
    ("a comment that is one long word", 20, long_word("root 1\n1 A # ", "x", "\n")),
    ("an address with many zeros", 20, long_word("root 1\n", "0", "1 A\n")),
]


MOST_EXTRA = 30  # Bytes for each object, beyond the graph's own.


def drawn(seed):
    """Returns the references of some lists that hang from one another, and of a few tables on them,
    each of which holds the remaining objects in an order of its own."""
    rng = random.Random(seed)
    references = [[]]
    for _ in range(rng.randint(2, 5)):
        last = rng.choice([0, rng.randrange(len(references))])
        for _ in range(rng.randrange(N // 20)):
            references[last].append(len(references))
            last = len(references)
            references.append([])
    items = range(len(references), N)
    for _ in range(rng.randint(2, 3)):
        rng.choice(references).extend(rng.sample(items, len(items)))
    return references + [()] * len(items)


def peak_megabytes(program, lines):
    with tempfile.NamedTemporaryFile("w") as listing, tempfile.NamedTemporaryFile("r") as peak:
        listing.writelines(lines)
        listing.flush()
        subprocess.run(
            ["time", "-f", "%M", "-o", peak.name, program, listing.name],
            env={**os.environ, "STET_CORES": "4"},
            stdout=subprocess.DEVNULL,
            check=True,
        )
        return int(peak.read()) // 1000


has_failed = False
for name, expected, lines in SHAPES:
    peak = peak_megabytes(sys.argv[1], lines)
    is_over = peak > 1.1 * expected
    has_failed |= is_over
    print(f"{peak:4} MB  {name}" + (f": TOO MUCH, it was {expected}" if is_over else ""))

for seed in range(8):
    references = drawn(seed)
    peak = peak_megabytes(sys.argv[1], graph(references.__getitem__))
    extra = (peak * 1_000_000 - 8 * N - 4 * sum(map(len, references))) // N
    is_over = extra > MOST_EXTRA
    has_failed |= is_over
    print(f"{peak:4} MB  drawn heap {seed}, {extra} extra bytes each" + (": TOO MUCH" if is_over else ""))

sys.exit(has_failed)
