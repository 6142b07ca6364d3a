"""Starts the built server and talks to it, for the scripts in this folder. A key is bytes."""
import hashlib
import hmac
import os
import socket
import subprocess

ADDRESS = ("127.0.0.1", int(os.environ["PORT"]))


def tag_for(key, message):
    return hmac.new(key, message.encode(), hashlib.sha256).hexdigest()


def send(office_key, line):
    """Signs a request with its sender's key. Returns the reply's line, once its tag has been checked."""
    key = tag_for(office_key, f"valve {line.split()[1]}").encode() if line.startswith("ASK") else office_key
    tag = tag_for(key, line)
    with socket.socket(socket.AF_INET, socket.SOCK_DGRAM) as udp:
        udp.settimeout(60)
        udp.sendto(f"{tag} {line}".encode(), ADDRESS)
        reply_tag, reply = udp.recv(1200).decode().split(" ", 1)
    assert reply_tag == tag_for(key, f"{tag} {reply}"), reply
    return reply


def launch(office_key, stderr=None):
    """Runs the server on this folder's orchard.json, whether or not it will start."""
    options = ["--listen", "%s:%d" % ADDRESS, "--orchard", "orchard.json", "--data", "data"]
    environment = {**os.environb, b"WATER_KEY": office_key}
    return subprocess.Popen([os.environ["PROGRAM"], *options], env=environment, stdout=subprocess.PIPE, stderr=stderr)


def start(office_key):
    """Returns the server once it's ready."""
    server = launch(office_key)
    if server.stdout.readline() != b"ready\n":
        server.kill()
        raise AssertionError(f"the server didn't start with {office_key}")
    return server
