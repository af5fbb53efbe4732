#!/usr/bin/env python3
"""Closes a gap in front of all the files that a sender may store. It takes 9 to 12 minutes and 5 GB.

    stet build
    PROGRAM=tmp/main PORT=8099 slow/largest_backlog.py 2>&1 | grep -v audit:
"""
import os
import sys
from multiprocessing import Pool

sys.dont_write_bytecode = True
sys.path.append(os.path.join(os.path.dirname(__file__), "../test"))
from harness import OPERATOR, Server, call, connect, open_channel, register

MOST_FILES = 1_000_000
SENDERS = 12


def deposit_share(token, channel, numbers):
    """Keeps one connection, since a million of them would use up the ports."""
    connection = connect()
    for number in numbers:
        path = f"{channel}/files/{number}?cutoff=2099-01-01T00:00:00Z"
        connection.request("PUT", path, b"", {"Authorization": f"Bearer {token}"})
        response = connection.getresponse()
        content = response.read()
        assert response.status == 201, content


def check_largest_backlog():
    paylo, bank = register("paylo"), register("bank")
    channel = open_channel("c" * 64)
    shares = [(paylo, channel, range(2 + at, MOST_FILES, SENDERS)) for at in range(SENDERS)]
    with Pool(SENDERS) as pool:
        pool.starmap(deposit_share, shares)

    closing = call(paylo, "PUT", f"{channel}/files/1", b"late")
    assert closing[0] == 201, closing
    assert call(bank, "POST", f"{channel}/pickup")[1]["file"]["number"] == 1

    for token, count in [(OPERATOR, 100), (paylo, 100), (bank, 0)]:
        assert len(call(token, "GET", "/cutoffs?limit=100")[1]["revisions"]) == count

    # A reoffer uses the last of the quota, which stops a new revision but not a repeat or a resend.
    for number, status in [(2, 201), (3, 507), (2, 200)]:
        revision = f"{channel}/files/{number}/revisions/1"
        assert call(paylo, "POST", f"{revision}/recall", {"reason": "early"})[0] == 200
        assert call(paylo, "POST", f"{revision}/reoffer", {"reason": "now"})[0] == status
    assert call(paylo, "PUT", f"{channel}/files/{MOST_FILES + 1}", b"")[0] == 507
    assert call(paylo, "PUT", f"{channel}/files/1", b"late")[0] == 200


def main():
    with Server():
        check_largest_backlog()
    print("passed")


if __name__ == "__main__":
    main()
