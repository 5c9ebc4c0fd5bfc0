"""A plain version of the rules in SPEC.md and NOTES.md, in exact fractions, for built.py.

A source's terms are a dict, as in a rule's "requires". Lengths are in millimeters."""
from collections import namedtuple
from fractions import Fraction

Photo = namedtuple("Photo", "width height center crown eyes chin")
Crop = namedtuple("Crop", "left top width height")

MM_PER_UNIT = {"mm": 1, "cm": 10, "in": Fraction(254, 10)}
MEASURES = ["head", "eye_height", "top_margin", "chin_margin"]


def millimeters(text, print_height=None):
    *numbers, unit = text.split()
    return sum(map(Fraction, numbers)) * (print_height / 100 if unit == "%" else MM_PER_UNIT[unit])


def paper_of(terms):
    """Returns the width and height of the print, or None."""
    size = terms.get("size")
    return size and (millimeters(size["width"]), millimeters(size["height"]))


def limits(sources, measure, paper):
    """Returns the least and the most that all of the sources allow, and that fits on the paper."""
    def stated(end):
        ends = [terms.get(measure, {}).get(end) for terms in sources]
        return [millimeters(text, paper[1]) for text in ends if text]

    return max([0, *stated("min")]), min([paper[1], *stated("max")])


def printed_lengths(photo, crop, paper):
    bottom = crop.top + crop.height
    pixels = [
        photo.chin - photo.crown, bottom - photo.eyes, photo.crown - crop.top, bottom - photo.chin,
    ]
    return {measure: count * paper[1] / crop.height for measure, count in zip(MEASURES, pixels)}


def is_good(photo, crop, paper, sources):
    lengths = printed_lengths(photo, crop, paper)
    ranges = {measure: limits(sources, measure, paper) for measure in MEASURES}
    return (
        0 <= crop.left <= photo.width - crop.width
        and 0 <= crop.top <= photo.height - crop.height
        and abs(crop.left + Fraction(crop.width, 2) - photo.center) <= Fraction(1, 2)
        and Fraction(crop.width, crop.height) == paper[0] / paper[1]
        and all(low <= lengths[measure] <= high for measure, (low, high) in ranges.items())
    )


def heights_with_a_crop(photo, paper, sources):
    """Tries every size of the print's shape, and yields the heights at which some crop is good."""
    shape = paper[0] / paper[1]
    head, eye, top, chin = (
        [end / paper[1] for end in limits(sources, measure, paper)] for measure in MEASURES
    )

    # Fractions are too slow for a million heights, so this works in whole numbers.
    def between(shares, height):
        low, high = shares
        least = -(-low.numerator * height // low.denominator)
        return least, high.numerator * height // high.denominator

    room = 2 * min(photo.center, photo.width - photo.center) + 1
    for scale in range(1, photo.height // shape.denominator + 1):
        width, height = scale * shape.numerator, scale * shape.denominator
        if width > min(room, photo.width):
            break

        least, most = between(head, height)
        if least <= photo.chin - photo.crown <= most:
            tops = [
                (0, photo.height - height),
                [photo.crown - pixels for pixels in reversed(between(top, height))],
                [photo.eyes + pixels - height for pixels in between(eye, height)],
                [photo.chin + pixels - height for pixels in between(chin, height)],
            ]
            if max(first for first, _ in tops) <= min(last for _, last in tops):
                yield height
