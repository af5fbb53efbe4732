#!/usr/bin/env python3
"""Has files expire together on a server whose memory is full. It takes five minutes.

    stet build
    PROGRAM=tmp/main PORT=8099 slow/full_memory.py 2>&1 | grep -v audit:
"""
import itertools
import os
import sys
import time

sys.dont_write_bytecode = True
sys.path.append(os.path.join(os.path.dirname(__file__), "../test"))
from full_server_steps import check_settled, fill_memory, settle_all
from harness import Server, call, deposit_all, open_channel, register, rfc3339, wait_until


def check_full_memory():
    paylo, bank = register("paylo"), register("bank")
    channel, cutoff = open_channel("c" * 64), time.time() + 60
    open_channel("f" * 64)
    assert deposit_all(paylo, channel, range(1, 10_001), f"cutoff={rfc3339(cutoff)}") == set()

    after = "&".join(f"after={'f' * 64}:{number}" for number in range(1, 33))
    for number in itertools.count(10_001):
        status, _ = call(paylo, "PUT", f"{channel}/files/{number}?{after}&cutoff={rfc3339(cutoff)}", b"")
        if status != 201:
            break
    assert status == 507, status

    wait_until(cutoff)
    assert call(paylo, "GET", channel)[1].get("state") == "idle"
    assert call(bank, "POST", f"{channel}/pickup")[0] == 204


def check_expiries_leave_room():
    """Rewriting every file takes memory too, which mustn't be the recalls' share."""
    paylo, bank = register("paylo"), register("bank")
    during, afterward, cutoff = open_channel("during"), open_channel("afterward"), time.time() + 200
    assert all(deposit_all(paylo, channel, range(1, 101)) == set() for channel in [during, afterward])
    fill_memory("zz", f"&cutoff={rfc3339(cutoff)}")

    wait_until(cutoff + 3)
    settle_all(paylo, bank, during)
    assert call(paylo, "GET", "/channels/z")[1].get("state") == "idle"
    settle_all(paylo, bank, afterward)
    check_settled(paylo, afterward)


def main():
    for check in [check_expiries_leave_room, check_full_memory]:
        with Server(STET_MEMORY="64M"):
            check()
    print("passed")


if __name__ == "__main__":
    main()
