#!/usr/bin/env python3
"""Checks that what's done at the built keeper's terminal can't keep it from canceling."""
import json
import os
import pty
import shutil
import signal
import subprocess
import sys
import time
from contextlib import contextmanager
from pathlib import Path
from urllib.request import urlopen

PROGRAM, PORT = os.environ["PROGRAM"], os.environ["PORT"]
DEMO = Path(__file__).parent.parent / "demo"
MACHINES = ["mill-1", "mill-2"]


def set_status(machine, **fields):
    with urlopen(f"http://127.0.0.1:{PORT}/{machine}/set", json.dumps(fields).encode(), 10) as reply:
        return json.load(reply)


def await_spindle(machine, is_turning):
    for _ in range(200):
        try:
            if (set_status(machine)["spindle_rpm"] > 0) == is_turning:
                return
        except OSError:
            pass  # The gateway may not be listening yet.
        time.sleep(0.1)
    raise AssertionError(f"{machine} never {'started' if is_turning else 'stopped'}")


@contextmanager
def running(*command, **options):
    process = subprocess.Popen(command, **options)
    try:
        yield process
    finally:
        process.kill()
        process.wait()


@contextmanager
def warming(log):
    """Yields a keeper whose machines are in stages that outlast this script."""
    shutil.rmtree("shop", ignore_errors=True)
    os.mkdir("shop")
    shutil.copy(DEMO / "bookings.json", "shop")
    shop = (DEMO / "shop.json").read_text().replace(":8701", f":{PORT}")
    Path("shop/shop.json").write_text(shop.replace('"seconds": 4', '"seconds": 600'))
    with (
        running(sys.executable, DEMO / "gateway.py", PORT, "120"),
        # Like a shell's job, it has a process group of its own, so that it can be suspended.
        running(PROGRAM, "shop", "run", stderr=log, preexec_fn=os.setpgrp) as keeper,
    ):
        for machine in MACHINES:
            await_spindle(machine, is_turning=True)
        yield keeper


def end_grants():
    for machine in MACHINES:
        set_status(machine, grant=None)
        await_spindle(machine, is_turning=False)


def try_ctrl_z():
    with warming(subprocess.DEVNULL) as keeper:
        keeper.send_signal(signal.SIGTSTP)
        end_grants()


def try_ctrl_s():
    keyboard, terminal = pty.openpty()
    with warming(terminal):
        os.write(keyboard, b"\x13")
        end_grants()


def try_unread_pipe():
    _, pipe = os.pipe()
    os.set_blocking(pipe, False)
    os.write(pipe, bytes(1 << 22))
    os.set_blocking(pipe, True)
    with warming(pipe) as keeper:
        end_grants()
        keeper.terminate()
        assert keeper.wait(20) == 0


def try_hold_after_kill():
    with warming(subprocess.DEVNULL) as keeper:
        keeper.kill()
        keeper.wait()
        subprocess.run([PROGRAM, "shop", "hold", "mill-1"], check=True, timeout=20)
        states = [set_status(machine)["command"]["state"] for machine in MACHINES]
        assert states == ["canceled", "running"]


try_ctrl_z()
try_ctrl_s()
try_unread_pipe()
try_hold_after_kill()
