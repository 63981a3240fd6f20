#!/usr/bin/env python3
"""Checks that a cut stalk can be told from a mushroom, and from bare ground, in screenshots."""
import sys

sys.dont_write_bytecode = True
from eye.picture import Picture, patches
from eye.posing import box_of, pose

# Number 94 has an ivory cap, which is the nearest in color to a stalk.
SITTER, DAY = 94, 1


def look_of(name, x, y, scale):
    """Goes by the size, in the forest's units, of all that's pale above this spot."""
    across, up = round(22 * scale), round(45 * scale)
    pixels = Picture(name, x + across, y)
    points = [(i, j) for i in range(x - across, x + across) for j in range(y - up, y)]
    pale_patches = patches(point for point in points if min(pixels[point]) > 165)
    pale = [point for patch in pale_patches for point in patch.points]
    if not pale:
        return "ground"
    xs, ys = zip(*pale)
    width, height = (max(xs) - min(xs) + 1) / scale, (y - min(ys)) / scale
    if width > 25 and height > 30:
        return "mushroom"
    return "stalk" if 7 < width < 18 and 10 < height < 22 else "unclear"


if __name__ == "__main__":
    lines = [line.split(",") for line in pose(f"pose_picking({SITTER}, {DAY})")]
    assert len(lines) == 4
    looks = {name: look_of(name, *box_of(foot), float(scale)) for name, foot, scale in lines}
    mistakes = [
        f"tmp/screenshots/{name}.png: what's there looks like {seen}"
        for name, seen in looks.items()
        if not name.startswith(seen)
    ]
    print("\n".join(mistakes) or "A cut stalk can be told from a mushroom.")
    sys.exit(1 if mistakes else 0)
