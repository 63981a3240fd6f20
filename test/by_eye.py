#!/usr/bin/env python3
"""Checks that the traits which the key asks about can be seen, in screenshots of the close-up.

The page tests read class names, so they can't tell if pink is painted as cream.
"""
import sys
from multiprocessing import Pool

sys.dont_write_bytecode = True
from eye.picture import Picture
from eye.posing import box_of, pose
from eye.traits import from_above, from_below

# Each forest's number, and some of its mushrooms. check_coverage says why it's these.
SITTERS = {83: [17, 68, 99, 128, 136], 111: [43, 64, 97, 127, 135], 190: [20, 22, 42, 84, 98, 145]}


def look_at(line):
    """Gives the pictures' name, the traits by which the key knows it, and those that are seen."""
    name, traits, *boxes = line.split(",")
    cap, stem, underside = boxes = [box_of(box) for box in boxes]
    right = max(x + width for x, _, width, _ in boxes) + 10
    upright = Picture(f"{name}-upright", right, stem[1] + stem[3])
    tilted = Picture(f"{name}-tilted", right, underside[1] + underside[3])
    seen = from_above(upright, cap, stem) | from_below(tilted, underside)
    return name, dict(trait.split("=") for trait in traits.split()), seen


def check_coverage(looks):
    """Every mark is on every shape, every texture in every tint, and some mark on every color."""
    for one, other, count in [("shape", "marks", 16), ("texture", "tint", 12), ("stem", "foot", 4)]:
        assert len({(look[one], look[other]) for look in looks}) == count, (one, other)
    assert len({look["color"] for look in looks if look["marks"] != "plain"}) == 6


if __name__ == "__main__":
    with Pool() as pool:
        calls = [f"pose({forest}, {ids})" for forest, ids in SITTERS.items()]
        sittings = pool.map(look_at, sum(pool.map(pose, calls), []))
    check_coverage([known for _, known, _ in sittings])
    mistakes = [
        f"tmp/screenshots/{name}-*.png: {feature}: {word} is seen as {seen.get(feature)}"
        for name, known, seen in sittings
        for feature, word in known.items()
        if seen.get(feature) != word
    ]
    print("\n".join(mistakes) or f"All {len(sittings)} mushrooms look as the key says.")
    sys.exit(1 if mistakes else 0)
