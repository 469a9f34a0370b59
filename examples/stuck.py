"""Plays a driver that hangs in the kernel, where it can't be stopped, for its first ten seconds."""
import os
import signal
import subprocess
import tempfile

# The FIFO is kept by a descriptor alone, so nothing is left behind if the driver is killed.
with tempfile.TemporaryDirectory() as folder:
    os.mkfifo(f"{folder}/gate")
    descriptor = os.open(f"{folder}/gate", os.O_PATH)
gate = f"/proc/{os.getpid()}/fd/{descriptor}"

# posix_spawn blocks its caller until the child has opened the FIFO, which takes a writer.
subprocess.Popen(["sh", "-c", f"sleep 10; : > {gate}"])
os.posix_spawnp("true", ["true"], os.environ, file_actions=[(os.POSIX_SPAWN_OPEN, 0, gate, 0, 0)])
signal.pause()
