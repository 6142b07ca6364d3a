#!/usr/bin/env python3
"""Starts the built server with keys in its real environment, where they're bytes and not text."""
import json
import subprocess

from server import launch, send, start

GERMAN = "apfelgärten-am-südhang"


def expect_refused(key, reason):
    with launch(key, stderr=subprocess.PIPE) as server:
        try:
            assert server.stdout.readline() == b"", key
            assert server.wait(20) == 2, key

            # The build that the tests use adds a trace after the first line.
            complaint = server.stderr.read()
            assert complaint.splitlines()[0] == b"error: " + reason and key not in complaint, complaint
        finally:
            server.kill()


def expect_answers(key):
    with start(key) as server:
        try:
            kind, today, *_ = send(key, "STATUS east").split()
            assert kind == "BLOCK", key

            # The second try is for a midnight between the requests.
            reply = send(key, f"ASK east {today}")
            if reply.startswith("ERR wrong_day "):
                reply = send(key, f"ASK east {reply.split()[2]}")
            assert reply.startswith("PLAN "), reply
        finally:
            server.kill()


with open("orchard.json", "w") as file:
    json.dump({
        "utc_offset_minutes": 0,
        "usual_ration_liters": 40_000,
        "usual_evaporation_mm": [5] * 12,
        "crops": {"plain": [{"name": "growth", "month": 1, "day": 1, "coefficient": 1}]},
        "blocks": [{
            "name": "east", "crop": "plain", "start": "2020-01-01", "start_percent": 55,
            "area_m2": 1000, "wetted_m2": 1000,
            "flow_liters_per_hour": 3600, "max_pulse_mm": 3, "intake_mm_per_hour": 6,
            "layers": [{"depth_mm": 1000, "holds_percent": 10, "roots_percent": 100}],
        }],
    }, file)

for key in [GERMAN.encode("latin-1"), b"\xff" * 4, b"\xff\xfe" * 10]:
    expect_refused(key, b"WATER_KEY has to be valid UTF-8")

# U+10FEFF is valid, but it's also one of the characters that Stet uses to escape a stray byte.
expect_refused("\U0010feff".encode(), b"WATER_KEY has to be a secret of at least 16 bytes")
for text in [GERMAN, "\U0010feff" * 4, " spaces and a newline\n"]:
    expect_answers(text.encode())
