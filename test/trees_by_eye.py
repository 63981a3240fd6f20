#!/usr/bin/env python3
"""Checks that each kind of tree can be told by sight, in a screenshot of the first view."""
import sys

sys.dont_write_bytecode = True
from eye.picture import Picture
from eye.posing import box_of, pose
from eye.trees import look_of_tree

# One tree of each kind, whose crown touches no other of that kind.
SITTERS = [29, 30, 41, 51, 52]

LOOKS = {
    "birch": ("yellow", "narrow", "triangular leaves"),
    "beech": ("orange", "round", "oval leaves"),
    "maple": ("red", "round", "star-shaped leaves"),
    "oak": ("brown", "broad", "long, lobed leaves"),
    "pine": ("green", "pointed", "needles"),
}

if __name__ == "__main__":
    lines = [line.split(",") for line in pose(f"pose_trees({SITTERS})")]
    trees = {kind: box_of(place) for kind, place in lines}
    assert set(trees) == set(LOOKS)
    right = max(x + reach for x, _, reach in trees.values())
    bottom = max(y + reach for _, y, reach in trees.values())
    pixels = Picture("trees", right, bottom)
    looks = {kind: look_of_tree(pixels, *place) for kind, place in trees.items()}
    mistakes = [
        f"tmp/screenshots/trees.png: the {kind} is seen as {seen}, and should be {LOOKS[kind]}"
        for kind, seen in looks.items()
        if seen != LOOKS[kind]
    ]
    print("\n".join(mistakes) or f"All {len(trees)} kinds of tree can be told by sight.")
    sys.exit(1 if mistakes else 0)
