#!/usr/bin/env python3
"""Runs the built program, $PROGRAM, against real HTTP servers, and checks its crops, retakes and
contradictions against model.py. The rules are random, and the last runs are the largest."""
import http.server
import json
import os
import random
import re
import subprocess
import threading
import time
from collections import Counter
from fractions import Fraction

import model
from model import Crop, Photo

SIZES = [("35 mm", "4.5 cm"), ("2 in", "2 in"), ("5 cm", "5 cm"), ("33 mm", "48 mm")]
COLORS = ["white", "White", "light grey", "Light-Gray", "lightgrey", "blue"]
DAYS = ["2027-01-31", "2027-02-01", "2027-02-02", "2027-12-31"]
SAVED_MARK = r" \(rules saved on \S+\)"
documents = {}
failing = set()  # The sources that are having an outage.
seen = Counter()  # How often each kind of case came up.


class Handler(http.server.BaseHTTPRequestHandler):
    def do_GET(self):
        body = json.dumps(documents.get(self.path, {})).encode()
        is_failing = self.path.split("/")[1] in failing
        self.send_response(403 if is_failing else 200 if self.path in documents else 404)
        self.send_header("content-length", str(len(body)))
        self.end_headers()
        self.wfile.write(body)

    def log_message(self, *_):
        pass


class Server(http.server.ThreadingHTTPServer):
    request_queue_size = 64


def publish(rng, name, sizes):
    """Publishes random rules that don't contradict each other."""
    width, height = rng.choice(sizes)
    head = rng.randrange(50, 72)
    general = {
        "size": {"width": width, "height": height},
        "head": {"min": f"{head} %", "max": f"{head + rng.randrange(2, 12)}.25 %"},
        "top_margin": {"min": f"{rng.randrange(1, 4)} mm", "max": f"{rng.randrange(4, 16)}/32 in"},
    }
    center = {
        "eye_height": {"min": f"{rng.randrange(20, 28)} mm", "max": "3.45 cm"},
        "chin_margin": {"min": "1/16 in", "max": "50 %"},
    }
    documents[f"/general/{name}.json"] = {"requires": general}
    documents[f"/center/{name}.json"] = {"requires": center}


def random_rules(count, sizes):
    names = [f"visa-{n}" for n in range(count)]
    for name in names:
        publish(rng, name, sizes)
    return names


def tangled_terms(chance):
    """Draws each field with this chance. There are few values, so limits often just touch."""
    def limits(lows, highs):
        ends = {"min": rng.choice(lows), "max": rng.choice(highs)}
        return {end: ends[end] for end in rng.choice([["min"], ["max"], ["min", "max"]])}

    width, height = rng.choice(SIZES[:1] * 5 + SIZES + [("1 3/8 in", "1 3/8 in")] * 2)
    fields = {
        "size": {"width": width, "height": height},
        "head": limits(["1 in", "29 mm", "70.25 %", "3.2 cm"], ["29 mm", "70.25 %", "1 3/8 in"]),
        "eye_height": limits(["45 %", "23 mm", "1 1/8 in"], ["23 mm", "70 %", "3.45 cm"]),
        "top_margin": limits(["1/16 in", "3 mm", "15 %"], ["3 mm", "6 mm", "25 %"]),
        "chin_margin": limits(["2 mm", "10 %", "1 cm"], ["1/4 in", "1 cm", "40 %"]),
        "backgrounds": rng.sample(COLORS, rng.randrange(1, 4)),
        "min_dpi": rng.choice([300, 600, 1200]),
    }
    return {field: value for field, value in fields.items() if rng.random() < chance}


def tangled_rules():
    """Publishes rules with inheritance, exceptions and contradictions. Returns applications."""
    documents.clear()
    names = [f"visa-{n}" for n in range(6)]
    for source in model.TITLES:
        for at, name in enumerate(names):
            rule = {"requires": tangled_terms(0.2), "exceptions": []}
            if rng.random() < 0.5:
                rule["requires"].setdefault("size", {"width": "35 mm", "height": "45 mm"})
            if at > 0 and rng.random() < 0.6:
                rule["inherits"] = rng.choice(names if rng.random() < 0.1 else names[:at])
            for _ in range(rng.randrange(4)):
                dates = zip(["from", "until"], sorted(rng.choices(DAYS, k=2)))
                exception = {end: day for end, day in dates if rng.random() < 0.7}
                rule["exceptions"].append(exception | {"requires": tangled_terms(0.12)})
            if rng.random() < 0.95:
                documents[f"/{source}/{name}.json"] = rule
    return [name + rng.choice(["", "", "@" + rng.choice(DAYS)]) for name in names]


def random_photo():
    center = rng.randrange(600, 3400)
    crown, head = rng.randrange(50, 1500), rng.randrange(200, 2500)
    eyes = crown + head * rng.randrange(40, 55) // 100
    return Photo(4000, 6000, center, crown, eyes, crown + head)


def check_crop(photo, background, section, orders):
    """Checks one crop, and returns the labels of the orders that it's for."""
    heading, *lines = section.splitlines()
    numbers = re.fullmatch(r"Crop \d+: left (\d+), top (\d+), (\d+) x (\d+) px", heading).groups()
    crop, placed = Crop(*map(int, numbers)), []
    for prints, measured in zip(lines[::2], lines[1::2]):
        width, height, labels = re.fullmatch(r" *Prints of (.*) x (.*) mm: (.*)", prints).groups()
        paper = (Fraction(width), Fraction(height))
        *lengths, dpi = map(Fraction, re.findall(r"[\d.]+", measured))
        assert dpi == crop.height * model.MM_PER_UNIT["in"] // paper[1]
        for shown, exact in zip(lengths, model.printed_lengths(photo, crop, paper).values()):
            assert abs(shown - exact) <= Fraction(1, 200)
        for label in labels.split(", "):
            order = orders[label]
            assert paper == order.paper and model.accepts(order.sources, background), label
            assert model.is_good(photo, crop, *order), label
            placed.append(label)

    # This also shows that the model's search finds crops, which the check of a retake relies on.
    if len(placed) == 1:
        heights = list(model.heights_with_a_crop(photo, *orders[placed[0]]))
        assert crop.height == heights[len(heights) // 2], placed
    seen["crop of its own" if len(placed) == 1 else "shared crop"] += 1
    return placed


def check_retake(photo, background, section, orders):
    """Checks that a retake is needed for the reasons that it gives, and returns its labels."""
    heading, *lines = section.splitlines()
    different = re.fullmatch("Retake against a different background, (.*):", heading)
    placed = []
    for line in lines:
        label, reasons = line.strip().split(": ")
        order = orders[label]
        is_wrong_color = not model.accepts(order.sources, background)
        has_no_crop = not any(model.heights_with_a_crop(photo, *order))
        assert reasons.startswith("the background must be") == is_wrong_color, label
        at_any_dpi = [terms | {"min_dpi": 0} for terms in order.sources]
        is_also_tight = "too few pixels" in reasons and not any(
            model.heights_with_a_crop(photo, order.paper, at_any_dpi)
        )
        assert len(reasons.split("; ")) == is_wrong_color + has_no_crop + is_also_tight, label
        assert ("head level" in reasons) == (not model.suits(photo, *order)), label
        assert model.accepts(order.sources, different[1] if different else background), label
        seen.update(["retake for the background"] * is_wrong_color + ["retake"] * has_no_crop)
        seen["retake for the resolution"] += "too few pixels" in reasons
        placed.append(label)
    return placed


def check_contradiction(section, disputed):
    found = re.search(r"CONTRADICTION on (.*)\. Ask", section)
    titles = {field.replace("_", " ").removesuffix("s") for field in disputed}
    assert set(found[1].split(", ") if found else []) == titles, section
    if found:
        assert all(f"\n  {title}: " in section for title in model.TITLES.values()), section
    seen.update(f"contradiction on {title}" for title in titles)
    seen["inheritance"] += "inherits from" in section
    seen["exception"] += "exception in" in section


def check(photo, background, day, applications, done):
    orders, disputes, unanswered = {}, {}, []
    for application in applications:
        name, _, own_day = application.partition("@")
        terms = [model.terms_on(documents, source, name, own_day or day) for source in model.TITLES]
        found, disputes[name] = model.orders_for(photo, application, *terms)
        orders |= found
        unanswered += [application] * (not found)

    cropped, refused, turned_away, shown = [], [], [], []
    for section in re.sub(SAVED_MARK, "", done.stdout).split("\n\n"):
        if section.startswith("Crop"):
            cropped += check_crop(photo, background, section, orders)
        elif section.startswith("Retake"):
            refused += check_retake(photo, background, section, orders)
        elif found := re.match("No answer for (.*):", section):
            turned_away.append(found[1])
        else:
            shown.append(re.match(r"Rules for (\S+) on", section)[1])
            check_contradiction(section, disputes[shown[-1]])

    assert sorted(cropped + refused) == sorted(orders) and turned_away == unanswered
    assert all(name in shown for name, disputed in disputes.items() if disputed)
    assert done.returncode == (3 if unanswered else 1 if refused or any(disputes.values()) else 0)
    seen["no answer"] += len(unanswered)


def command_for(photo, applications, background, day):
    width, height, center, crown, eyes, chin = photo
    arguments = f"--size {width} {height} --eyes {center} {eyes} --crown {crown} --chin {chin}"
    return [*arguments.split(), "--background", background, "--on", day, *applications]


def sit(command):
    done = subprocess.run(
        [os.environ["PROGRAM"], *command],
        env=os.environ | settings, capture_output=True, text=True, timeout=60,
    )
    assert done.stderr == "", done.stderr
    return done


def run(photo, applications, background="white", day=DAYS[0]):
    """Checks the answer, and returns it."""
    command = command_for(photo, applications, background, day)
    done = sit(command)
    try:
        check(photo, background, day, applications, done)
    except Exception:
        print(*command, f"\nexited with {done.returncode}:\n{done.stdout}")
        raise
    return done.stdout


def check_outage(command, online, source):
    """Checks that saved rules give the same answer, with a date on every part of it."""
    failing.add(source)
    offline = sit(command).stdout
    failing.clear()
    assert re.sub(f"{SAVED_MARK}| *NOT RECHECKED: .*\n", "", offline) == online, offline
    for section in offline.split("\n\n"):
        if section.startswith("Crop"):
            answers = ", ".join(re.findall("Prints of .* mm: (.*)", section)).split(", ")
        elif section.startswith("Retake"):
            answers = section.splitlines()[1:]
        else:
            answers = [] if section.startswith("Rules for") else [section]
        assert all(re.search(SAVED_MARK, answer) for answer in answers), section


server = Server(("127.0.0.1", int(os.environ["PORT"])), Handler)
threading.Thread(target=server.serve_forever, daemon=True).start()
base = f"http://127.0.0.1:{os.environ['PORT']}"
settings = {
    "RULES_URL": f"{base}/general",
    "CENTER_URL": f"{base}/center",
    "XDG_STATE_HOME": os.getcwd(),
}
rng = random.Random(1)

crops = sum(run(random_photo(), random_rules(6, SIZES)).count("Crop ") for _ in range(30))
assert crops > 30, crops
assert seen["retake"] >= 10 and seen["crop of its own"] >= 10, seen

seen.clear()
for at in range(200):
    photo, applications = random_photo(), tangled_rules()
    case = (photo, applications, rng.choice(COLORS), rng.choice(DAYS))
    check_outage(command_for(*case), run(*case), list(model.TITLES)[at % 2])
print(dict(seen))
assert len(seen) == 14 and min(seen.values()) >= 5, seen

portrait = Photo(4000, 6000, 2000, 1500, 2300, 3200)
largest = Photo(1_000_000, 1_000_000, 500_000, 250_000, 390_000, 550_000)
for photo, count in [(portrait, 200), (largest, 10), (largest, 20)]:
    rules = random_rules(count, SIZES[1:3])
    started = time.monotonic()
    online = run(photo, rules)
    print(f"{count} applications, {photo[0]} x {photo[1]} px: {time.monotonic() - started:.1f} s")

server.shutdown()
server.server_close()
offline = run(largest, rules)
assert offline.count("NOT RECHECKED") == 2 * len(rules)
assert re.findall("Crop .*", offline) == re.findall("Crop .*", online)
