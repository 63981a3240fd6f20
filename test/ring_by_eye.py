#!/usr/bin/env python3
"""Checks that the ring can be seen on each kind of tree, near and far, in screenshots."""
import math
import sys

sys.dont_write_bytecode = True
from eye.picture import Picture, brightness
from eye.posing import box_of, pose

# One tree of each kind in the first view.
SITTERS = [29, 30, 41, 51, 52]


def shows_ring(name, left, top, width, height):
    """Whichever way the eye goes from its middle, it meets a pale line with a dark edge."""
    x, y = left + width / 2, top + height / 2
    pixels = Picture(name, round(x) + 12, round(y) + 12)
    for turn in range(8):
        east, south = math.cos(turn * math.pi / 4), math.sin(turn * math.pi / 4)
        ray = [brightness(pixels[int(x + east * far), int(y + south * far)]) for far in range(3, 10)]
        if max(ray) < 180 or max(ray) - min(ray) < 80:
            return False
    return True


if __name__ == "__main__":
    lines = [line.split(",") for line in pose(f"pose_ring({SITTERS})")]
    assert len(lines) == 10
    mistakes = [
        f"tmp/screenshots/{name}.png: the ring can't be seen"
        for name, box in lines
        if not shows_ring(name, *box_of(box))
    ]
    print("\n".join(mistakes) or "The ring can be seen on every kind of tree.")
    sys.exit(1 if mistakes else 0)
