"""Says what a mushroom looks like, from the pixels of its close-up or of a sketch.

None of this knows how the page draws. Each word is given its everyday meaning, and a drawing that
fits none of them is "unclear". A box is (x, y, width, height), and only says where to look.
"""
import colorsys
import math
from statistics import median

from .picture import brightness, patches


def from_above(pixels, cap_box, stem_box):
    rows = cap_rows(pixels, cap_box)
    skin = [(x, y) for y, (left, right) in rows.items() for x in range(left, right)]
    return {
        "shape": shape(rows),
        "color": color(usual([pixels[point] for point in skin])),
        "marks": marks(pixels, rows),
        **stem_and_foot(pixels, stem_box, below=max(rows)),
    }


def in_sketch(pixels, box, feature):
    """One feature of a sketch, which is either a disc or a mushroom that stands on the bottom."""
    if feature in ("texture", "tint"):
        return from_below(pixels, box)[feature]
    x, y, width, height = box
    paper, middle = pixels[x, y], x + width // 2
    drawn = [row for row in range(y, y + height) if contrast(pixels[middle, row], paper) > 25]
    if not drawn:
        return "nothing"
    rim = max(cap_rows(pixels, box))
    return from_above(pixels, box, (x, rim, width, drawn[-1] - rim))[feature]


def usual(colors):
    return [median(channel) for channel in zip(*colors)]


def contrast(one, other):
    return max(abs(a - b) for a, b in zip(one, other))


def cap_rows(pixels, box):
    """The cap's left and right in each row. Its edge is sharp, and what's behind it is blurred."""
    x, y, width, height = box
    rows = {}
    for row in range(y, y + height):
        edges = [
            column
            for column in range(x - 4, x + width + 4)
            if contrast(pixels[column - 1, row - 1], pixels[column + 1, row + 1]) > 25
            or contrast(pixels[column - 1, row + 1], pixels[column + 1, row - 1]) > 25
        ]
        if edges:
            rows[row] = (edges[0], edges[-1])

    # The cap ends where there's only the stem left.
    widest = max(rows, key=lambda row: rows[row][1] - rows[row][0])
    full = rows[widest][1] - rows[widest][0]
    return {row: (a, b) for row, (a, b) in rows.items() if row <= widest or b - a > 0.6 * full}


def shape(rows):
    widths = [right - left for left, right in rows.values()]
    height = len(widths) / max(widths)
    shoulders = widths[len(widths) // 4] / max(widths)
    if shoulders < 0.45:
        return "pointed"
    return "flat" if height < 0.45 else "tall" if height > 0.95 else "rounded"


def hue_of(rgb):
    hue, strength, light = colorsys.rgb_to_hsv(*(channel / 255 for channel in rgb))
    return hue * 360, strength, light


def color(rgb):
    hue, strength, light = hue_of(rgb)
    if strength < 0.25:
        return "ivory" if light > 0.8 else "unclear"
    if 15 < hue < 50:
        return "amber" if light > 0.75 else "brown" if light < 0.6 else "unclear"
    if hue < 12 or hue > 350:
        return "scarlet"
    return "blue" if 190 < hue < 245 else "violet" if 255 < hue < 300 else "unclear"


def marks(pixels, rows):
    on_cap = {(x, y) for y, (left, right) in rows.items() for x in range(left, right)}
    around = [(-8, -8), (8, -8), (-8, 8), (8, 8), (0, -10), (0, 10)]
    inner = [(x, y) for x, y in on_cap if all((x + a, y + b) in on_cap for a, b in around)]

    # The light changes slowly across a cap, so only a mark makes a sharp step.
    found = patches(
        (x, y)
        for x, y in inner
        if contrast(pixels[x - 1, y], pixels[x + 1, y]) > 30
        or contrast(pixels[x, y - 1], pixels[x, y + 1]) > 30
    )
    if not found:
        return "plain"
    cap_width = max(right - left for left, right in rows.values())
    if sum(patch.width > 0.55 * cap_width for patch in found) >= 2:
        return "banded"
    if len(found) < 6:
        return "unclear"
    return "streaked" if thinness(found) > 4 else "spotted"


def thinness(found):
    return median(patch.length / patch.thickness for patch in found)


def stem_and_foot(pixels, box, below):
    x, y, width, height = box
    middle, bottom = x + width // 2, y + height

    def pale_width(row):
        left = right = middle
        while brightness(pixels[left - 1, row]) > 150 and left > x - 4:
            left -= 1
        while brightness(pixels[right + 1, row]) > 150 and right < x + width + 4:
            right += 1
        return right - left

    ankle = bottom - height // 3
    upper = sorted(pale_width(row) for row in range(below + 12, ankle))
    lower = sorted(pale_width(row) for row in range(ankle, bottom))
    return {
        "stem": "ringed" if upper[-5] > height / 3 else "bare" if upper[-5] > 10 else "unclear",
        "foot": "swollen" if lower[-5] > height / 3 else "slender" if lower[-5] > 10 else "unclear",
    }


def from_below(pixels, box):
    x, y, width, height = box
    middle = (x + width / 2, y + height / 2)

    # The upper half is clear of the stem. This keeps off the rim, and out of the central shadow.
    across, down = 0.5 * width, 0.375 * height
    face = [
        (column, row)
        for column in range(x, x + width)
        for row in range(y, y + height // 2)
        if 0.33 < math.hypot((column - middle[0]) / across, (row - middle[1]) / down) < 0.78
    ]
    face.sort(key=lambda point: brightness(pixels[point]))
    dark, light = (brightness(pixels[face[len(face) * share // 100]]) for share in (5, 75))
    grooves = [point for point in face if brightness(pixels[point]) < (dark + light) / 2]
    return {
        "tint": tint(usual([pixels[point] for point in face[len(face) // 2 :]])),
        "texture": texture(patches(grooves), middle) if light - dark > 40 else "unclear",
    }


def tint(rgb):
    hue, strength, light = hue_of(rgb)
    if light < 0.6:
        return "sooty" if strength < 0.25 else "unclear"
    if not 0.1 < strength < 0.5:
        return "unclear"
    return "cream" if 30 < hue < 65 else "pink" if hue > 320 or hue < 10 else "unclear"


def texture(found, middle):
    if len(found) < 3:
        return "unclear"
    if thinness(found) < 4 and len(found) > 15:
        return "teeth" if median(patch.height / patch.width for patch in found) > 1.2 else "pores"

    # Gills run out from the middle, and ripples go round it.
    outward = median(
        abs(math.cos(patch.direction - math.atan2(patch.y - middle[1], patch.x - middle[0])))
        for patch in found
    )
    return "gills" if outward > 0.9 else "ripples" if outward < 0.5 else "unclear"
