#!/usr/bin/env python3
"""Starts the built server with keys in its real environment, where they're bytes and not text."""
import hashlib
import hmac
import json
import os
import socket
import subprocess

ADDRESS = ("127.0.0.1", int(os.environ["PORT"]))
GERMAN = "apfelgärten-am-südhang"


def tag_for(key, message):
    return hmac.new(key, message.encode(), hashlib.sha256).hexdigest()


def send(key, line):
    tag = tag_for(key, line)
    with socket.socket(socket.AF_INET, socket.SOCK_DGRAM) as udp:
        udp.settimeout(20)
        udp.sendto(f"{tag} {line}".encode(), ADDRESS)
        reply_tag, reply = udp.recv(1200).decode().split(" ", 1)
    assert reply_tag == tag_for(key, f"{tag} {reply}"), reply
    return reply


def start(key):
    options = ["--listen", "%s:%d" % ADDRESS, "--orchard", "orchard.json", "--data", "data"]
    environment = {**os.environb, b"WATER_KEY": key}
    return subprocess.Popen([os.environ["PROGRAM"], *options], env=environment, stdout=subprocess.PIPE, stderr=subprocess.PIPE)


def expect_refused(key, reason):
    with start(key) as server:
        try:
            assert server.stdout.readline() == b"", key
            assert server.wait(20) == 2, key

            # The build that the tests use adds a trace after the first line.
            complaint = server.stderr.read()
            assert complaint.splitlines()[0] == b"error: " + reason and key not in complaint, complaint
        finally:
            server.kill()


def expect_answers(key):
    with start(key) as server:
        try:
            assert server.stdout.readline() == b"ready\n", key
            kind, today, *_ = send(key, "STATUS east").split()
            assert kind == "BLOCK", key

            # The second try is for a midnight between the requests.
            valve_key = tag_for(key, "valve east").encode()
            reply = send(valve_key, f"ASK east {today}")
            if reply.startswith("ERR wrong_day "):
                reply = send(valve_key, f"ASK east {reply.split()[2]}")
            assert reply.startswith("PLAN "), reply
        finally:
            server.kill()


with open("orchard.json", "w") as file:
    json.dump({
        "utc_offset_minutes": 0,
        "usual_ration_liters": 40_000,
        "usual_evaporation_mm": [5] * 12,
        "crops": {"plain": [{"name": "growth", "month": 1, "day": 1, "coefficient": 1}]},
        "blocks": [{
            "name": "east", "crop": "plain", "start": "2020-01-01", "start_percent": 55,
            "area_m2": 1000, "wetted_m2": 1000,
            "flow_liters_per_hour": 3600, "max_pulse_mm": 3, "intake_mm_per_hour": 6,
            "layers": [{"depth_mm": 1000, "holds_percent": 10, "roots_percent": 100}],
        }],
    }, file)

for key in [GERMAN.encode("latin-1"), b"\xff" * 4, b"\xff\xfe" * 10]:
    expect_refused(key, b"WATER_KEY has to be valid UTF-8")

# U+10FEFF is valid, but it's also one of the characters that Stet uses to escape a stray byte.
expect_refused("\U0010feff".encode(), b"WATER_KEY has to be a secret of at least 16 bytes")
for text in [GERMAN, "\U0010feff" * 4, " spaces and a newline\n"]:
    expect_answers(text.encode())
