"""A plain version of the rules in SPEC.md and NOTES.md, in exact fractions, for built.py.

A source's terms are a dict, as in a rule's "requires". Lengths are in millimeters."""
from collections import namedtuple
from fractions import Fraction
from itertools import combinations, product
from math import ceil

Photo = namedtuple("Photo", "width height center crown eyes chin")
Crop = namedtuple("Crop", "left top width height")

# Prints on this paper that meet all of these terms.
Order = namedtuple("Order", "paper sources")

MM_PER_UNIT = {"mm": 1, "cm": 10, "in": Fraction(254, 10)}
MEASURES = ["head", "eye_height", "top_margin", "chin_margin"]
TITLES = {"general": "general rules", "center": "application center"}


# ## One source


def color(name):
    return "".join(filter(str.isalpha, name.lower())).replace("gray", "grey")


def terms_on(documents, source, name, day):
    """Returns what a source requires on a day, or None if its inheritance is broken."""
    chain = []
    while name:
        rule = documents.get(f"/{source}/{name}.json")
        if rule is None or any(rule is heir for heir in chain):
            return None if chain else {}
        chain.append(rule)
        name = rule.get("inherits")

    strongest_first = []
    for rule in chain:
        exceptions = [
            (exception.get("from", ""), at, exception["requires"])
            for at, exception in enumerate(rule.get("exceptions", []))
            if exception.get("from", day) <= day <= exception.get("until", day)
        ]
        strongest_first += [requires for _, _, requires in sorted(exceptions, reverse=True)]
        strongest_first.append(rule.get("requires", {}))

    terms = {}
    for requires in strongest_first:
        for field, value in requires.items():
            if field in MEASURES:
                terms[field] = value | terms.get(field, {})
            else:
                terms.setdefault(field, value)
    return terms


def millimeters(text, print_height=None):
    *numbers, unit = text.split()
    return sum(map(Fraction, numbers)) * (print_height / 100 if unit == "%" else MM_PER_UNIT[unit])


def paper_of(terms):
    """Returns the width and height of the print, or None."""
    size = terms.get("size")
    return size and (millimeters(size["width"]), millimeters(size["height"]))


def limits(sources, measure, paper):
    """Returns the least and the most that all of the sources allow, and that fits on the paper."""
    def stated(end):
        ends = [terms.get(measure, {}).get(end) for terms in sources]
        return [millimeters(text, paper[1]) for text in ends if text]

    return max([0, *stated("min")]), min([paper[1], *stated("max")])


# ## Two sources


def accepts(sources, background):
    return all(
        color(background) in map(color, terms["backgrounds"])
        for terms in sources if "backgrounds" in terms
    )


def is_possible(paper, sources):
    """Says whether some print could meet all of the sources."""
    stated = [name for terms in sources for name in terms.get("backgrounds", [])]
    if stated and not any(accepts(sources, name) for name in stated):
        return False

    # Each limit bounds how far one point is above another. They can all be met unless a point
    # would have to be below itself.
    points = ["bottom", "chin", "eyes", "crown", "top"]
    most = {(a, b): paper[1] for a in points for b in points}
    for lower, upper, (low, high) in [
        ("bottom", "top", (paper[1], paper[1])),
        ("chin", "eyes", (0, paper[1])),
        ("eyes", "crown", (0, paper[1])),
        ("chin", "crown", limits(sources, "head", paper)),
        ("bottom", "eyes", limits(sources, "eye_height", paper)),
        ("crown", "top", limits(sources, "top_margin", paper)),
        ("bottom", "chin", limits(sources, "chin_margin", paper)),
    ]:
        most[lower, upper], most[upper, lower] = high, -low
    for via, a, b in product(points, repeat=3):
        most[a, b] = min(most[a, b], most[a, via] + most[via, b])
    return all(most[point, point] >= 0 for point in points)


def suits(photo, paper, sources):
    """Says whether this face could meet all of the sources, at any scale and with any room."""
    head, eye, top, chin = (limits(sources, measure, paper) for measure in MEASURES)

    # The chin, eyes and crown, by their pixels above the chin, and where each may be on the paper.
    crown = (photo.chin - photo.crown, paper[1] - top[1], paper[1] - top[0])
    points = [(0, *chin), (photo.chin - photo.eyes, *eye), crown]

    def fits(scale):
        chins = [(low - scale * pixels, high - scale * pixels) for pixels, low, high in points]
        return (
            scale > 0
            and head[0] <= scale * crown[0] <= head[1]
            and max(low for low, _ in chins) <= min(high for _, high in chins)
        )

    # At the largest scale that fits, the head or the gap between two points is at its limit.
    scales = [Fraction(b[2] - a[1], b[0] - a[0]) for a, b in combinations(points, 2)]
    return any(map(fits, [Fraction(head[1], crown[0]), *scales]))


def side_of(photo, own, other):
    """Returns one source's order, with all that it can keep of the other, and what it can't."""
    paper = paper_of(own) or paper_of(other)
    if not is_possible(paper, [own]):
        return None, []

    is_other_paper = paper_of(other) not in (None, paper)
    must_suit = suits(photo, paper, [own])
    sources, overruled = [own, {"min_dpi": other.get("min_dpi", 0)}], ["size"] * is_other_paper
    for field in ([] if is_other_paper and "head" in own else MEASURES) + ["backgrounds"]:
        if field not in other:
            continue
        more = [*sources, {field: other[field]}]
        if is_possible(paper, more) and (not must_suit or suits(photo, paper, more)):
            sources = more
        else:
            overruled.append(field)
    return Order(paper, sources), overruled


def orders_for(photo, name, general, center):
    """Returns an application's orders by their labels, and the fields that are in dispute."""
    if general is None or center is None:
        return {}, set()

    papers = {paper_of(general), paper_of(center)} - {None}
    if not papers or any(
        "size" in terms and not is_possible(paper_of(terms), [terms]) for terms in (general, center)
    ):
        return {}, set()

    if len(papers) == 1 and is_possible(*papers, [general, center]):
        return {name: Order(*papers, [general, center])}, set()

    orders, disputed = {}, set()
    for source, own, other in [("general", general, center), ("center", center, general)]:
        order, overruled = side_of(photo, own, other)
        disputed.update(overruled)
        if order:
            orders[f"{name} (by the {TITLES[source]})"] = order
    return orders, disputed


# ## Crops


def least_height(paper, sources):
    return max(terms.get("min_dpi", 0) for terms in sources) * paper[1] / MM_PER_UNIT["in"]


def printed_lengths(photo, crop, paper):
    bottom = crop.top + crop.height
    pixels = [
        photo.chin - photo.crown, bottom - photo.eyes, photo.crown - crop.top, bottom - photo.chin,
    ]
    return {measure: count * paper[1] / crop.height for measure, count in zip(MEASURES, pixels)}


def is_good(photo, crop, paper, sources):
    lengths = printed_lengths(photo, crop, paper)
    ranges = {measure: limits(sources, measure, paper) for measure in MEASURES}
    return (
        0 <= crop.left <= photo.width - crop.width
        and 0 <= crop.top <= photo.height - crop.height
        and abs(crop.left + Fraction(crop.width, 2) - photo.center) <= Fraction(1, 2)
        and Fraction(crop.width, crop.height) == paper[0] / paper[1]
        and crop.height >= least_height(paper, sources)
        and all(low <= lengths[measure] <= high for measure, (low, high) in ranges.items())
    )


def heights_with_a_crop(photo, paper, sources):
    """Tries every size of the print's shape, and yields the heights at which some crop is good."""
    shape = paper[0] / paper[1]
    head, eye, top, chin = (
        [end / paper[1] for end in limits(sources, measure, paper)] for measure in MEASURES
    )

    # Fractions are too slow for a million heights, so this works in whole numbers.
    def between(shares, height):
        low, high = shares
        least = -(-low.numerator * height // low.denominator)
        return least, high.numerator * height // high.denominator

    room = 2 * min(photo.center, photo.width - photo.center) + 1
    first_scale = max(1, ceil(least_height(paper, sources) / shape.denominator))
    for scale in range(first_scale, photo.height // shape.denominator + 1):
        width, height = scale * shape.numerator, scale * shape.denominator
        if width > min(room, photo.width):
            break

        least, most = between(head, height)
        if least <= photo.chin - photo.crown <= most:
            tops = [
                (0, photo.height - height),
                [photo.crown - pixels for pixels in reversed(between(top, height))],
                [photo.eyes + pixels - height for pixels in between(eye, height)],
                [photo.chin + pixels - height for pixels in between(chin, height)],
            ]
            if max(first for first, _ in tops) <= min(last for _, last in tops):
                yield height
