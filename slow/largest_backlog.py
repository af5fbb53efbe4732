#!/usr/bin/env python3
"""Closes a gap in front of all the files that a sender may store. It takes 5 minutes and 5 GB.

    stet build
    PROGRAM=tmp/main PORT=8099 slow/largest_backlog.py 2>&1 | grep -v audit:
"""
import http.client
import os
import sys
import tempfile
from multiprocessing import Pool

sys.dont_write_bytecode = True
sys.path.append(os.path.join(os.path.dirname(__file__), "../test"))
from run import OPERATOR, PORT, call, open_channel, register, start

MOST_FILES = 1_000_000
SENDERS = 12


def deposit_all(token, channel, numbers):
    connection = http.client.HTTPConnection("127.0.0.1", PORT, timeout=120)
    for number in numbers:
        path = f"{channel}/files/{number}?cutoff=2099-01-01T00:00:00Z"
        connection.request("PUT", path, b"", {"Authorization": f"Bearer {token}"})
        response = connection.getresponse()
        content = response.read()
        assert response.status == 201, content


def check_largest_backlog():
    paylo, bank = register("paylo"), register("bank")
    channel = open_channel("c" * 64)
    shares = [(paylo, channel, range(2 + at, MOST_FILES, SENDERS)) for at in range(SENDERS)]
    with Pool(SENDERS) as pool:
        pool.starmap(deposit_all, shares)

    closing = call(paylo, "PUT", f"{channel}/files/1", b"late")
    assert closing[0] == 201, closing
    assert call(bank, "POST", f"{channel}/pickup")[1]["file"]["number"] == 1

    for token, count in [(OPERATOR, 100), (paylo, 100), (bank, 0)]:
        assert len(call(token, "GET", "/cutoffs?limit=100")[1]["revisions"]) == count

    # A reoffer uses the last of the quota, which stops a new revision but not a repeat or a resend.
    for number, status in [(2, 201), (3, 507), (2, 200)]:
        revision = f"{channel}/files/{number}/revisions/1"
        assert call(paylo, "POST", f"{revision}/recall", {"reason": "early"})[0] == 200
        assert call(paylo, "POST", f"{revision}/reoffer", {"reason": "now"})[0] == status
    assert call(paylo, "PUT", f"{channel}/files/{MOST_FILES + 1}", b"")[0] == 507
    assert call(paylo, "PUT", f"{channel}/files/1", b"late")[0] == 200


def main():
    with tempfile.TemporaryDirectory() as folder:
        os.environ["DATA"] = folder
        server = start()
        try:
            check_largest_backlog()
        finally:
            server.kill()
            server.wait()
    print("passed")


if __name__ == "__main__":
    main()
