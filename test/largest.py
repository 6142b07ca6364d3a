#!/usr/bin/env python3
"""Runs the built server on the largest orchard that's allowed: 500 blocks of 16 layers, since 2000."""
import concurrent.futures
import datetime
import json
import time

from server import send, start

KEY = b"a key for the tests"
BLOCKS = 500
RATION = 1_000_000_000
FLOW = 10_000_000

# It's about noon in the orchard, so the date doesn't change during the test.
now = datetime.datetime.now(datetime.timezone.utc)
utc_offset_hours = 12 - now.hour
today = now.date()


def field(reply, name):
    return int(dict(word.split("=") for word in reply.split()[2:])[name])


def days_ago(count):
    return today - datetime.timedelta(days=count)


def block(number):
    return {
        "name": f"{number:032}",
        "crop": "thirsty",
        "start": "2000-01-01",
        "start_percent": 100,
        "area_m2": 1_000_000,
        "wetted_m2": 1_000_000,
        "flow_liters_per_hour": FLOW,
        "max_pulse_mm": 1000,
        "intake_mm_per_hour": 1000,
        "watering_hours": 23,
        "min_pulse_seconds": 300,
        "layers": [{"depth_mm": 5000, "holds_percent": 100, "roots_percent": share} for share in [6] * 15 + [10]],
    }


def ask(number):
    """Sends as many deliveries as fit in a datagram, each the largest that's counted."""
    deliveries = " ".join(f"{days_ago(day)}={24 * FLOW}" for day in range(1, 52))
    return send(KEY, f"ASK {number:032} {today} {deliveries}")


def set_levels(number):
    for ahead in range(10, 0, -1):
        assert send(KEY, f"LEVELS {number:032} {days_ago(-ahead)} 1 60 80") == "OK"
    assert send(KEY, f"LEVELS {number:032} {today} 1 {'crop' if number % 2 else '0 0'}") == "OK"


def ask_all():
    began = time.monotonic()
    with concurrent.futures.ThreadPoolExecutor(50) as pool:
        plans = list(pool.map(ask, range(BLOCKS)))
    print(f"{BLOCKS} valves were answered in {time.monotonic() - began:.1f} s")
    return plans


with open("orchard.json", "w") as file:
    json.dump({
        "utc_offset_minutes": 60 * utc_offset_hours,
        "usual_ration_liters": RATION,
        "usual_evaporation_mm": [50] * 12,
        "crops": {"thirsty": [{"name": "growing", "month": month, "day": 1, "coefficient": 2} for month in range(1, 13)]},
        "blocks": [block(number) for number in range(BLOCKS)],
    }, file)

server = start(KEY)
try:
    assert send(KEY, "WEATHER 2000-01-01 1 2000 50") == "OK"
    assert field(send(KEY, f"STATUS {0:032}"), "missing") == (today - datetime.date(2000, 1, 2)).days

    plans = ask_all()
    planned = sum(field(plan, "liters") for plan in plans)
    assert 0 < planned <= RATION, planned
    assert all(field(plan, "pulses") == 0 or min(field(plan, "open"), field(plan, "last")) >= 300 for plan in plans)
    assert send(KEY, f"RATION {today} 1 0") == f"ERR planned {planned}"

    server.kill()
    server.wait()
    server = start(KEY)
    assert ask_all() == plans

    # Every block gets levels for each of the next ten days, and the even ones are paused today.
    with concurrent.futures.ThreadPoolExecutor(50) as pool:
        list(pool.map(set_levels, range(BLOCKS)))
    assert send(KEY, f"STATUS {0:032}").endswith(" begin=0 fill=0 filling=no")
    for number, plan in enumerate(ask_all()):
        assert field(plan, "liters") == (field(plans[number], "liters") if number % 2 else 0), plan

    server.terminate()
    assert server.wait(10) == 0
finally:
    server.kill()
