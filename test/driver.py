"""Runs the built program, PROGRAM, on a terminal of its own."""
import fcntl
import os
import pty
import select
import struct
import subprocess
import termios
import time

CHAIR = "chair width 64 length 105 axle 30\nreach 80 low 40 high 125\n"


def saved_list(plan, keys="", seconds=240):
    """Types the keys into the program with this plan, and returns the list that it then saves."""
    with open("home.plan", "w") as file:
        file.write(plan)
    if os.path.exists("list.txt"):
        os.remove("list.txt")

    ours, theirs = pty.openpty()
    fcntl.ioctl(theirs, termios.TIOCSWINSZ, struct.pack("HHHH", 24, 80, 0, 0))
    command = [os.environ["PROGRAM"], "home.plan", "--list", "list.txt"]
    child = subprocess.Popen(command, stdin=theirs, stdout=theirs, start_new_session=True)
    deadline = time.monotonic() + seconds
    shown = bytearray()
    os.set_blocking(ours, False)

    # It reads as it types, or many keys would fill the terminal's buffers both ways.
    def wait_until(is_ready, typing=b""):
        while not is_ready():
            assert time.monotonic() < deadline, "it took too long"
            can_read, can_write, _ = select.select([ours], [ours] if typing else [], [], 0.05)
            if can_read:
                shown.extend(os.read(ours, 1 << 16))
            if can_write:
                typing = typing[os.write(ours, typing):]
            assert child.poll() in (None, 0), "it failed"

    try:
        wait_until(lambda: b"pivot" in shown)
        wait_until(lambda: os.path.exists("list.txt"), (keys + "s").encode())
        wait_until(lambda: child.poll() == 0, b"q")
    finally:
        child.kill()

    with open("list.txt") as file:
        return file.read()
