#!/usr/bin/env python3
"""Checks that the traits which the key asks about can be seen, in screenshots of the close-up.

The page tests read class names, so they can't tell if pink is painted as cream.
"""
import json
import subprocess
import sys
from multiprocessing import Pool

sys.dont_write_bytecode = True
from eye.picture import read_png
from eye.traits import from_above, from_below

# Each forest's number, and some of its mushrooms. check_coverage says why it's these.
SITTERS = {83: [17, 68, 99, 128, 136], 111: [43, 64, 97, 127, 135], 190: [20, 22, 42, 84, 98, 145]}


def pose(forest, ids):
    command = ["stet", "eval", "site/src/posing.tests", "--json", "--for", "5m"]
    run = subprocess.run(command + [f"pose({forest}, {ids})"], capture_output=True, text=True)
    try:
        return json.loads(json.loads(run.stdout)["lines"][0]["cases"][0]["results"][0])
    except (ValueError, LookupError):
        raise RuntimeError(f"forest {forest} couldn't be photographed:\n{run.stdout}{run.stderr}")


def look_at(line):
    """Gives the pictures' name, the traits by which the key knows it, and those that are seen."""
    name, traits, *boxes = line.split(",")
    cap, stem, underside = boxes = [[round(float(n)) for n in box.split()] for box in boxes]
    right = max(x + width for x, _, width, _ in boxes) + 10
    upright = read_png(f"tmp/screenshots/{name}-upright.png", right, stem[1] + stem[3])
    tilted = read_png(f"tmp/screenshots/{name}-tilted.png", right, underside[1] + underside[3])
    seen = from_above(upright, cap, stem) | from_below(tilted, underside)
    return name, dict(trait.split("=") for trait in traits.split()), seen


def check_coverage(looks):
    """Every mark is on every shape, every texture in every tint, and some mark on every color."""
    for one, other, count in [("shape", "marks", 16), ("texture", "tint", 12), ("stem", "foot", 4)]:
        assert len({(look[one], look[other]) for look in looks}) == count, (one, other)
    assert len({look["color"] for look in looks if look["marks"] != "plain"}) == 6


if __name__ == "__main__":
    with Pool() as pool:
        sittings = pool.map(look_at, sum(pool.starmap(pose, SITTERS.items()), []))
    check_coverage([known for _, known, _ in sittings])
    mistakes = [
        f"tmp/screenshots/{name}-*.png: {feature}: {word} is seen as {seen.get(feature)}"
        for name, known, seen in sittings
        for feature, word in known.items()
        if seen.get(feature) != word
    ]
    print("\n".join(mistakes) or f"All {len(sittings)} mushrooms look as the key says.")
    sys.exit(1 if mistakes else 0)
