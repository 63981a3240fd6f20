#!/usr/bin/env python3
"""Checks that hatched, purple and untouched ground can be told apart in screenshots of the map."""
import sys

sys.dont_write_bytecode = True
from eye.picture import Picture, brightness
from eye.posing import box_of, pose

# Places in the forest that are clear of trees, pins and the brook.
GROUND = {
    (2010, 1640): "hatched",  # This is purple ground that has been crossed off.
    (2720, 290): "hatched",  # This was never purple.
    (1650, 1650): "purple",
    (1875, 1675): "purple",  # This is one square, which number 35 holds open.
    (2225, 1725): "purple",  # Number 55 holds this one open, with hatching all round it.
    (2800, 1550): "untouched",
    (600, 1400): "untouched",
    (1850, 520): "untouched",
}


def look_of(colors):
    if all(blue > green + 40 and red > green + 15 for red, green, blue in colors):
        return "purple"
    lights = [brightness(color) for color in colors]
    if max(lights) - min(lights) > 50:
        return "hatched"
    is_earthy = all(blue < green for _, green, blue in colors)
    return "untouched" if is_earthy and max(lights) - min(lights) < 20 else "unclear"


def mistakes_in(name, left, top, width, height):
    pixels = Picture(name, left + width, min(top + height, 700))
    for (east, south), expected in GROUND.items():
        x, y = left + east * width // 3000, top + south * height // 2000
        seen = look_of([pixels[x + i, y + j] for i in (-1, 0, 1) for j in (-1, 0, 1)])
        if seen != expected:
            yield f"tmp/screenshots/{name}.png: ({x}, {y}) looks {seen}, and should be {expected}"


if __name__ == "__main__":
    maps = [line.split(",") for line in pose("pose_map()")]
    assert len(maps) == 2
    mistakes = [mistake for name, box in maps for mistake in mistakes_in(name, *box_of(box))]
    print("\n".join(mistakes) or "Hatched, purple and untouched ground can be told apart.")
    sys.exit(1 if mistakes else 0)
