#!/usr/bin/env python3
"""Has ten thousand files expire on a disk whose syncs strace delays. It takes a few minutes.

    stet build
    PROGRAM=tmp/main PORT=8099 slow/slow_disk.py 2>&1 | grep -v audit:
"""
import contextlib
import os
import subprocess
import sys
import time
from concurrent.futures import ThreadPoolExecutor
from datetime import datetime

sys.dont_write_bytecode = True
sys.path.append(os.path.join(os.path.dirname(__file__), "../test"))
from harness import OPERATOR, Server, call, open_channel, register, rfc3339, wait_until

COUNT = 10_000


@contextlib.contextmanager
def expiring(sync_ms, apart_ms, prerequisites):
    """Deposits pay:n with the cut-off T + n * apart_ms, and one more with none. Yields the keys and T."""
    with Server() as server:
        paylo, bank = register("paylo"), register("bank")
        channel, first = open_channel("pay"), time.time() + 40
        open_channel("other")
        after = "".join(f"&after=other:{at + 1}" for at in range(prerequisites))
        paths = [
            f"{channel}/files/{number}?cutoff={rfc3339(first + number * apart_ms / 1000)}{after}"
            for number in range(1, COUNT + 1)
        ] + [f"{channel}/files/{COUNT + 1}"]
        with ThreadPoolExecutor(8) as pool:
            assert set(pool.map(lambda path: call(paylo, "PUT", path, b"")[0], paths)) == {201}

        # This ends when the server does.
        delay = f"inject=fsync,fdatasync:delay_exit={sync_ms * 1000}"
        pid = str(server.process.pid)
        tracer = subprocess.Popen(
            ["strace", "-qf", "-o", os.devnull, "-p", pid, "-e", "trace=fsync,fdatasync", "-e", delay]
        )
        yield paylo, bank, first
        assert tracer.poll() is None, "the syncs weren't delayed"


def read_fronts(bank):
    """Returns the number that's ready in pay, as an operator's list and the bank see it."""
    with ThreadPoolExecutor(2) as pool:
        listed, shown = pool.map(call, [OPERATOR, bank], ["GET", "GET"], ["/channels", "/channels/pay"])
    assert (listed[0], shown[0]) == (200, 200), (listed, shown)
    views = [listed[1]["channels"][1], shown[1]]
    assert all(view["state"] == "ready" for view in views), views
    return [int(view["why"][0]["file"].removeprefix("pay:")) for view in views]


def pick_up(bank):
    status, reply = call(bank, "POST", "/channels/pay/pickup")
    assert status == 200, reply
    return reply["file"]


def check_together():
    with expiring(sync_ms=50, apart_ms=0, prerequisites=32) as (_, bank, cutoff):
        wait_until(cutoff)
        assert pick_up(bank)["number"] == COUNT + 1
    with expiring(sync_ms=50, apart_ms=0, prerequisites=32) as (_, bank, cutoff):
        wait_until(cutoff)
        assert read_fronts(bank) == [COUNT + 1] * 2


def check_in_turn():
    with expiring(sync_ms=5, apart_ms=5, prerequisites=0) as (paylo, bank, first):
        wait_until(first + 0.5)
        asked_at = time.time()
        assert all(first + number * 0.005 > asked_at for number in read_fronts(bank))
        assert time.time() - asked_at < 10

        asked_at = time.time()
        file = pick_up(bank)
        assert time.time() - asked_at < 10
        assert datetime.fromisoformat(file["history"][1]["at"]) < datetime.fromisoformat(file["cutoff"])
        for number in range(1, file["number"]):
            assert call(paylo, "GET", f"/channels/pay/files/{number}")[1]["revisions"][0]["status"] == "expired"


if __name__ == "__main__":
    check_in_turn()
    check_together()
    print("passed")
