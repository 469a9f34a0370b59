"""Plays a provider that takes a moment to open its socket, its ready command, or its consumer."""
import contextlib
import os
import signal
import socket
import sys
import time

role = sys.argv[1]
bus = socket.socket(socket.AF_UNIX)
if role == "serve":
    time.sleep(0.5)
    with contextlib.suppress(FileNotFoundError):
        os.remove("bus.sock")  # An old build left it.
    bus.bind("bus.sock")
    bus.listen()
    while True:
        bus.accept()[0].close()

# This fails until the new build is listening, whether or not the file is there.
bus.connect("bus.sock")
if role == "use":
    signal.pause()
