"""Reads a screenshot, and finds the patches in it."""
import math
import struct
import zlib


class Picture:
    """A screenshot's (red, green, blue) at each [x, y] that's above and left of this corner."""

    def __init__(self, name, right, bottom):
        self.rows, self.step = read_png(f"tmp/screenshots/{name}.png", right, bottom)

    def __getitem__(self, point):
        row, at = self.rows[point[1]], (point[0] + 1) * self.step
        return row[at], row[at + 1], row[at + 2]


def read_png(path, right, bottom):
    """Gives the rows, which each begin with a blank pixel, and how many bytes a pixel has."""
    with open(path, "rb") as file:
        data = file.read()
    width, _, depth, layout = struct.unpack(">IIBB", data[16:26])
    assert depth == 8 and layout in (2, 6), "only RGB and RGBA can be read"
    step = 3 if layout == 2 else 4

    packed, at = b"", 8
    while at < len(data):
        size, kind = struct.unpack(">I4s", data[at : at + 8])
        if kind == b"IDAT":
            packed += data[at + 8 : at + 8 + size]
        at += size + 12

    raw = zlib.decompress(packed)
    rows, above = [], bytes((right + 1) * step)
    for y in range(bottom):
        start = y * (width * step + 1)
        row = bytearray(step) + raw[start + 1 : start + 1 + right * step]
        unfilter(raw[start], row, above, step)
        rows.append(row)
        above = row
    return rows, step


def unfilter(method, row, above, step):
    """PNG stores each byte as its difference from a guess, which it makes from the neighbors."""
    for i in range(step, len(row)):
        left, up, corner = row[i - step], above[i], above[i - step]
        if method == 4:
            a, b, c = abs(up - corner), abs(left - corner), abs(left + up - 2 * corner)
            guess = left if a <= b and a <= c else up if b <= c else corner
        else:
            guess = (0, left, up, (left + up) // 2)[method]
        row[i] = (row[i] + guess) & 255


def brightness(color):
    return 0.3 * color[0] + 0.59 * color[1] + 0.11 * color[2]


class Patch:
    """Points that touch, measured as a bar that has the same spread."""

    def __init__(self, points):
        self.points = points
        xs, ys = zip(*points)
        self.x, self.y = sum(xs) / len(xs), sum(ys) / len(ys)
        self.width, self.height = max(xs) - min(xs) + 1, max(ys) - min(ys) + 1
        self.area = len(points)
        across = sum((x - self.x) ** 2 for x in xs) / self.area
        down = sum((y - self.y) ** 2 for y in ys) / self.area
        skew = sum((x - self.x) * (y - self.y) for x, y in points) / self.area
        lean = math.hypot(across - down, 2 * skew)
        self.length = math.sqrt(6 * (across + down + lean))
        self.thickness = math.sqrt(6 * max(across + down - lean, 0.2))
        self.direction = math.atan2(2 * skew, across - down) / 2


def patches(points):
    """The patches that these points make, without the specks."""
    left, found = set(points), []
    while left:
        joined = [left.pop()]
        for x, y in joined:
            touching = left & {(x + east, y + south) for east in (-1, 0, 1) for south in (-1, 0, 1)}
            left -= touching
            joined += touching
        if len(joined) >= 25:
            found.append(Patch(joined))
    return found
