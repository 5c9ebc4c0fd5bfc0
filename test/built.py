#!/usr/bin/env python3
"""Runs the built program, $PROGRAM, against real HTTP servers, and checks every crop that it prints
with exact fractions. The rules are random, and the last runs are as large as a run gets."""
import http.server
import json
import os
import random
import re
import subprocess
import threading
import time
from fractions import Fraction

MM_PER_UNIT = {"mm": 1, "cm": 10, "in": Fraction(254, 10)}
SIZES = [("35 mm", "4.5 cm"), ("2 in", "2 in"), ("5 cm", "5 cm"), ("33 mm", "48 mm")]
documents = {}


class Handler(http.server.BaseHTTPRequestHandler):
    def do_GET(self):
        body = json.dumps(documents.get(self.path, {})).encode()
        self.send_response(200 if self.path in documents else 404)
        self.send_header("content-length", str(len(body)))
        self.end_headers()
        self.wfile.write(body)

    def log_message(self, *_):
        pass


class Server(http.server.ThreadingHTTPServer):
    request_queue_size = 64


def millimeters(text, print_height=None):
    number, unit = text.split()
    return Fraction(number) * (print_height / 100 if unit == "%" else MM_PER_UNIT[unit])


def publish(rng, name, sizes):
    """Publishes random rules that don't contradict each other, and returns them."""
    width, height = rng.choice(sizes)
    head = rng.randrange(50, 72)
    general = {
        "size": {"width": width, "height": height},
        "head": {"min": f"{head} %", "max": f"{head + rng.randrange(2, 12)}.25 %"},
        "top_margin": {"min": f"{rng.randrange(1, 4)} mm", "max": f"{rng.randrange(4, 16)}/32 in"},
    }
    center = {
        "eye_height": {"min": f"{rng.randrange(20, 28)} mm", "max": "3.45 cm"},
        "chin_margin": {"min": "1/16 in", "max": "50 %"},
    }
    documents[f"/general/{name}.json"] = {"requires": general}
    documents[f"/center/{name}.json"] = {"requires": center}
    return general | center


def check_crop(photo, crop, rule):
    photo_width, photo_height, crown, eyes, chin = photo
    left, top, width, height = crop
    paper = millimeters(rule["size"]["height"])
    assert left + width <= photo_width and top + height <= photo_height
    assert Fraction(width, height) == millimeters(rule["size"]["width"]) / paper
    for measure, pixels in [
        ("head", chin - crown),
        ("eye_height", top + height - eyes),
        ("top_margin", crown - top),
        ("chin_margin", top + height - chin),
    ]:
        low, high = (millimeters(rule[measure][end], paper) for end in ("min", "max"))
        assert low <= pixels * paper / height <= high, (measure, photo, crop, rule)


def run(photo, rules):
    """Checks the answer, and returns it."""
    width, height, crown, eyes, chin = photo
    arguments = f"--size {width} {height} --eyes {width // 2} {eyes} --crown {crown} --chin {chin}"
    done = subprocess.run(
        [os.environ["PROGRAM"], *arguments.split(), "--background", "white", *rules],
        env=os.environ | settings, capture_output=True, text=True, timeout=60,
    )
    assert done.stderr == "", done.stderr
    cropped, refused = [], []
    for section in done.stdout.split("\n\n"):
        if found := re.match(r"Crop \d+: left (\d+), top (\d+), (\d+) x (\d+) px", section):
            for names in re.findall(r"Prints of .* mm: (.*)", section):
                for name in re.findall(r"visa-\d+", names):
                    check_crop(photo, [int(number) for number in found.groups()], rules[name])
                    cropped.append(name)
        elif section.startswith("Retake"):
            refused += re.findall(r"visa-\d+", section)

    assert sorted(cropped + refused) == sorted(rules), done.stdout
    assert done.returncode == (1 if refused else 0), done.stdout
    return done.stdout


def random_rules(count, sizes):
    return {f"visa-{n}": publish(rng, f"visa-{n}", sizes) for n in range(count)}


server = Server(("127.0.0.1", int(os.environ["PORT"])), Handler)
threading.Thread(target=server.serve_forever, daemon=True).start()
base = f"http://127.0.0.1:{os.environ['PORT']}"
settings = {
    "RULES_URL": f"{base}/general",
    "CENTER_URL": f"{base}/center",
    "XDG_STATE_HOME": os.getcwd(),
}
rng = random.Random(1)

crops = 0
for _ in range(30):
    crown, head = rng.randrange(50, 1500), rng.randrange(200, 2500)
    photo = (4000, 6000, crown, crown + head * rng.randrange(40, 55) // 100, crown + head)
    crops += run(photo, random_rules(6, SIZES)).count("Crop ")
assert crops > 30, crops

portrait = (4000, 6000, 1500, 2300, 3200)
largest = (1_000_000, 1_000_000, 250_000, 390_000, 550_000)
for photo, count in [(portrait, 200), (largest, 10), (largest, 20)]:
    rules = random_rules(count, SIZES[1:3])
    started = time.monotonic()
    online = run(photo, rules)
    print(f"{count} applications, {photo[0]} x {photo[1]} px: {time.monotonic() - started:.1f} s")

server.shutdown()
server.server_close()
offline = run(largest, rules)
assert offline.count("NOT RECHECKED") == 2 * len(rules)
assert re.findall("Crop .*", offline) == re.findall("Crop .*", online)
