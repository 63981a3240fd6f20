#!/usr/bin/env python3
"""Checks that the sketch on each answer in the key shows its trait, in screenshots."""
import sys
from itertools import groupby
from multiprocessing import Pool

sys.dont_write_bytecode = True
from eye.picture import Picture
from eye.posing import box_of, pose
from eye.traits import in_sketch

# A forest's number and one of its mushrooms. Between them, their questions have every word.
SITTERS = [(70, 129), (70, 85), (87, 135), (1, 126), (23, 58)]

WORDS = {
    "shape": "rounded pointed flat tall",
    "marks": "plain spotted banded streaked",
    "stem": "bare ringed",
    "foot": "slender swollen",
    "color": "scarlet amber violet blue ivory brown",
    "texture": "gills pores teeth ripples",
    "tint": "cream pink sooty",
}
FEATURES = {word: feature for feature, words in WORDS.items() for word in words.split()}


def look_at(name, sketches):
    """Gives the picture's name, each word in its answers, and what that word's sketch shows."""
    right = max(x + width for _, (x, _, width, _) in sketches) + 10
    bottom = max(y + height for _, (_, y, _, height) in sketches) + 10
    pixels = Picture(name, right, bottom)
    return [(name, word, in_sketch(pixels, box, FEATURES[word])) for word, box in sketches]


if __name__ == "__main__":
    lines = [line.split(",") for line in pose(f"pose_answers({SITTERS})")]
    pictures = [
        (name, [(word, box_of(box)) for _, word, box in sketches])
        for name, sketches in groupby(lines, key=lambda line: line[0])
    ]
    with Pool() as pool:
        readings = sum(pool.starmap(look_at, pictures), [])
    assert {word for _, word, _ in readings} == set(FEATURES)
    mistakes = [
        f"tmp/screenshots/{name}.png: {word} is seen as {seen}"
        for name, word, seen in readings
        if seen != word
    ]
    print("\n".join(mistakes) or f"All {len(FEATURES)} traits are sketched as their answers say.")
    sys.exit(1 if mistakes else 0)
