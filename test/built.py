#!/usr/bin/env python3
"""Runs the built program, $PROGRAM, against real HTTP servers, and checks its crops and retakes
against model.py. The rules are random, and the last runs are as large as a run gets."""
import http.server
import json
import os
import random
import re
import subprocess
import threading
import time
from collections import Counter

import model
from model import Crop, Photo

SIZES = [("35 mm", "4.5 cm"), ("2 in", "2 in"), ("5 cm", "5 cm"), ("33 mm", "48 mm")]
documents = {}
seen = Counter()  # How often each kind of case came up.


class Handler(http.server.BaseHTTPRequestHandler):
    def do_GET(self):
        body = json.dumps(documents.get(self.path, {})).encode()
        self.send_response(200 if self.path in documents else 404)
        self.send_header("content-length", str(len(body)))
        self.end_headers()
        self.wfile.write(body)

    def log_message(self, *_):
        pass


class Server(http.server.ThreadingHTTPServer):
    request_queue_size = 64


def publish(rng, name, sizes):
    """Publishes random rules that don't contradict each other, and returns them."""
    width, height = rng.choice(sizes)
    head = rng.randrange(50, 72)
    general = {
        "size": {"width": width, "height": height},
        "head": {"min": f"{head} %", "max": f"{head + rng.randrange(2, 12)}.25 %"},
        "top_margin": {"min": f"{rng.randrange(1, 4)} mm", "max": f"{rng.randrange(4, 16)}/32 in"},
    }
    center = {
        "eye_height": {"min": f"{rng.randrange(20, 28)} mm", "max": "3.45 cm"},
        "chin_margin": {"min": "1/16 in", "max": "50 %"},
    }
    documents[f"/general/{name}.json"] = {"requires": general}
    documents[f"/center/{name}.json"] = {"requires": center}
    return [general, center]


def check_crop(photo, crop, sources, is_alone):
    paper = model.paper_of(sources[0])
    assert model.is_good(photo, crop, paper, sources), (photo, crop, sources)
    seen["crop"] += 1

    # This also shows that the model's search finds crops, which the check of a retake relies on.
    if is_alone:
        heights = list(model.heights_with_a_crop(photo, paper, sources))
        assert crop.height == heights[len(heights) // 2], (photo, crop, sources)
        seen["crop of its own"] += 1


def check_retake(photo, sources):
    assert not any(model.heights_with_a_crop(photo, model.paper_of(sources[0]), sources))
    seen["retake"] += 1


def run(photo, rules):
    """Checks the answer, and returns it."""
    width, height, center, crown, eyes, chin = photo
    arguments = f"--size {width} {height} --eyes {center} {eyes} --crown {crown} --chin {chin}"
    done = subprocess.run(
        [os.environ["PROGRAM"], *arguments.split(), "--background", "white", *rules],
        env=os.environ | settings, capture_output=True, text=True, timeout=60,
    )
    assert done.stderr == "", done.stderr
    cropped, refused = [], []
    for section in done.stdout.split("\n\n"):
        if found := re.match(r"Crop \d+: left (\d+), top (\d+), (\d+) x (\d+) px", section):
            names = re.findall(r"visa-\d+", section)
            for name in names:
                check_crop(photo, Crop(*map(int, found.groups())), rules[name], len(names) == 1)
            cropped += names
        elif section.startswith("Retake"):
            for name in re.findall(r"visa-\d+", section):
                check_retake(photo, rules[name])
                refused.append(name)

    assert sorted(cropped + refused) == sorted(rules), done.stdout
    assert done.returncode == (1 if refused else 0), done.stdout
    return done.stdout


def random_rules(count, sizes):
    return {f"visa-{n}": publish(rng, f"visa-{n}", sizes) for n in range(count)}


server = Server(("127.0.0.1", int(os.environ["PORT"])), Handler)
threading.Thread(target=server.serve_forever, daemon=True).start()
base = f"http://127.0.0.1:{os.environ['PORT']}"
settings = {
    "RULES_URL": f"{base}/general",
    "CENTER_URL": f"{base}/center",
    "XDG_STATE_HOME": os.getcwd(),
}
rng = random.Random(1)

crops = 0
for _ in range(30):
    center = rng.randrange(600, 3400)
    crown, head = rng.randrange(50, 1500), rng.randrange(200, 2500)
    eyes = crown + head * rng.randrange(40, 55) // 100
    photo = Photo(4000, 6000, center, crown, eyes, crown + head)
    crops += run(photo, random_rules(6, SIZES)).count("Crop ")
assert crops > 30, crops
assert seen["retake"] >= 10 and seen["crop of its own"] >= 10, seen

portrait = Photo(4000, 6000, 2000, 1500, 2300, 3200)
largest = Photo(1_000_000, 1_000_000, 500_000, 250_000, 390_000, 550_000)
for photo, count in [(portrait, 200), (largest, 10), (largest, 20)]:
    rules = random_rules(count, SIZES[1:3])
    started = time.monotonic()
    online = run(photo, rules)
    print(f"{count} applications, {photo[0]} x {photo[1]} px: {time.monotonic() - started:.1f} s")

server.shutdown()
server.server_close()
offline = run(largest, rules)
assert offline.count("NOT RECHECKED") == 2 * len(rules)
assert re.findall("Crop .*", offline) == re.findall("Crop .*", online)
