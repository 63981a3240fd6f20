"""Says what a tree looks like, from the pixels of the forest.

It's told only where the trunk stands and how far the roots reach. The crown is whatever is painted
above that spot, and its fallen leaves are the small patches of the same paint on the ground.
"""
import math
from collections import Counter
from statistics import mean, median, pstdev

from .picture import patches
from .traits import contrast, hue_of, thinness, usual


def look_of_tree(pixels, x, y, reach):
    """Gives the crown's color, the crown's shape and the fallen leaves' shape."""
    heart = [
        pixels[column, row]
        for column in range(x - reach // 4, x + reach // 4, 3)
        for row in range(y - reach * 11 // 10, y - reach // 2, 3)
    ]
    paints = [paint for paint, count in Counter(heart).most_common(4) if count > len(heart) / 20]
    return (
        foliage(usual(heart)),
        crown(pixels, x, y, reach, paints),
        fallen_leaves(pixels, x, y, reach, paints),
    )


def foliage(rgb):
    hue, strength, light = hue_of(rgb)
    if strength < 0.4:
        return "unclear"
    if 90 < hue < 180:
        return "green"
    if hue < 15 or hue > 345:
        return "red"
    if hue > 65:
        return "unclear"
    return "brown" if light < 0.7 else "orange" if hue < 38 else "yellow"


def crown(pixels, x, y, reach, paints):
    # Every fourth pixel is enough, and steps over the blur where two paints meet.
    found = patches(
        (column, row)
        for column in range((x - reach) // 4, (x + reach) // 4)
        for row in range((y - reach * 8 // 5) // 4, y // 4)
        if pixels[4 * column, 4 * row] in paints
    )
    if not found:
        return "unclear"
    whole = max(found, key=lambda patch: patch.area)
    columns, rows = zip(*whole.points)
    shoulders = rows.count(min(rows) + whole.height // 4)
    if shoulders < 0.45 * whole.width:
        return "pointed"
    breadth = pstdev(columns) / pstdev(rows)
    return "broad" if breadth > 1.15 else "narrow" if breadth < 0.85 else "round"


def fallen_leaves(pixels, x, y, reach, paints):
    ground = {
        (column, row): pixels[column, row]
        for column in range(x - reach, x + reach)
        for row in range(y - reach // 4, y + reach)
        if math.hypot(column - x, row - y) < reach
    }
    leaves = [
        patch
        for paint in paints
        for patch in patches(point for point, rgb in ground.items() if contrast(rgb, paint) <= 20)
        if reach / 22 < patch.length < reach / 7
    ]
    if len(leaves) < 8:
        return "unclear"

    # Needles fall in pairs, with mostly air between them, and lobes have gaps between them too.
    fullness = median(leaf.area / wrapped_area(leaf.points) for leaf in leaves)
    if fullness < 0.55:
        return "needles"
    if fullness < 0.87:
        return "long, lobed leaves" if thinness(leaves) > 1.4 else "star-shaped leaves"
    return "triangular leaves" if median(map(taper, leaves)) > 0.18 else "oval leaves"


def wrapped_area(points):
    """The area inside a string that's pulled tight round these points."""

    def cross(a, b, c):
        return (b[0] - a[0]) * (c[1] - a[1]) - (b[1] - a[1]) * (c[0] - a[0])

    area = 0
    for side in (sorted(points), sorted(points, reverse=True)):
        string = []
        for point in side:
            while len(string) > 1 and cross(string[-2], string[-1], point) <= 0:
                string.pop()
            string.append(point)
        area += sum(cross((0, 0), a, b) for a, b in zip(string, string[1:])) / 2
    return max(area, 1)


def taper(leaf):
    """It's 0 if the leaf is the same at both ends, and about 0.57 for a sharp triangle."""
    east, south = math.cos(leaf.direction), math.sin(leaf.direction)
    along = [(x - leaf.x) * east + (y - leaf.y) * south for x, y in leaf.points]
    return abs(mean(distance**3 for distance in along)) / pstdev(along) ** 3
