#!/usr/bin/env python3
"""Usage: WATER_KEY=... send.py HOST:PORT WORD...

Signs one request, sends it until it's answered, and prints the reply. It plays both the office and
the valves. A real valve would be given only its own key.
"""
import hashlib
import hmac
import os
import socket
import sys


def tag_for(key, message):
    return hmac.new(key.encode(), message.encode(), hashlib.sha256).hexdigest()


def send(address, office_key, line, attempts=5, timeout=2):
    words = line.split()
    is_valve = len(words) >= 2 and words[0] == "ASK"
    key = tag_for(office_key, f"valve {words[1]}") if is_valve else office_key
    tag = tag_for(key, line)
    with socket.socket(socket.AF_INET, socket.SOCK_DGRAM) as udp:
        udp.settimeout(timeout)
        for _ in range(attempts):
            udp.sendto(f"{tag} {line}".encode(), address)
            try:
                reply_tag, _, reply = udp.recv(1200).decode(errors="replace").partition(" ")
            except socket.timeout:
                continue
            if hmac.compare_digest(reply_tag.encode(), tag_for(key, f"{tag} {reply}").encode()):
                return reply
    raise SystemExit("no reply: check the address, the key and the command")


if __name__ == "__main__":
    if len(sys.argv) < 3 or "WATER_KEY" not in os.environ:
        raise SystemExit(__doc__)
    host, _, port = sys.argv[1].rpartition(":")
    print(send((host, int(port)), os.environ["WATER_KEY"], " ".join(sys.argv[2:])))
