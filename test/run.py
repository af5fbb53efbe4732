#!/usr/bin/env python3
"""Tries the built server on real sockets and files, with the largest inputs that it takes."""
import hashlib
import os
import sys
import time
from concurrent.futures import ThreadPoolExecutor

sys.dont_write_bytecode = True
from harness import OPERATOR, Server, call, connect, deposit_all, open_channel, register, rfc3339, wait_until

LARGEST_FILE = 256 << 20


def begin_upload(token, path, size):
    connection = connect()
    connection.request("PUT", path, b"the start", {"Authorization": f"Bearer {token}", "Content-Length": size})
    return connection


def check_broken_uploads(paylo):
    file = open_channel("broken") + "/files/1"
    begin_upload(paylo, file, 1000).close()
    assert begin_upload(paylo, file, LARGEST_FILE + 1).getresponse().status == 413
    assert call(paylo, "PUT", file, b"whole")[0] == 201


def check_races(paylo, bank):
    channel = open_channel("races")
    with ThreadPoolExecutor(2) as pool:
        for number in range(1, 51):
            assert call(paylo, "PUT", f"{channel}/files/{number}", b"bytes")[0] == 201
            revision = f"{channel}/files/{number}/revisions/1"
            recall = pool.submit(call, paylo, "POST", f"{revision}/recall", {"reason": "x" * 1000})
            pickup = pool.submit(call, bank, "POST", f"{channel}/pickup")
            statuses = (recall.result()[0], pickup.result()[0], call(bank, "GET", f"{revision}/content")[0])
            assert statuses in [(200, 204, 404), (202, 200, 200)], statuses
            if statuses[0] == 202:
                assert call(bank, "POST", f"{revision}/agree-recall")[0] == 200


def check_most_prerequisites_and_revisions(paylo):
    channel = open_channel("c" * 64)
    after = "&".join(f"after={'c' * 64}:{2**63 - 1 - gap}" for gap in range(1, 33))
    file = f"{channel}/files/{2**63 - 1}"
    assert call(paylo, "PUT", f"{file}?{after}", b"1")[0] == 201
    for revision in range(2, 101):
        assert call(paylo, "PUT", f"{file}/revisions/{revision}", str(revision))[0] == 201
    [listed] = call(OPERATOR, "GET", f"{channel}/files")[1]["files"]
    assert (len(listed["after"]), len(listed["revisions"])) == (32, 100)
    assert call(OPERATOR, "GET", channel)[1]["why"][0]["cause"] == "missing_file"


def check_largest_endings(paylo):
    """Lists 100 channels that each wait for the one before, and so for the largest void file."""
    name, reason = "v" * 64, {"reason": "\x01" * 1000}  # JSON takes six bytes for each of these.
    file = open_channel(name) + "/files/1"
    assert call(paylo, "PUT", file, b"1")[0] == 201
    for revision in range(1, 101):
        assert call(paylo, "POST", f"{file}/revisions/{revision}/recall", reason)[0] == 200
        if revision < 100:
            assert call(paylo, "POST", f"{file}/revisions/{revision}/reoffer", reason)[0] == 201
    for at in range(100):
        needed, name = name, f"{at:064}"
        assert call(paylo, "PUT", f"{open_channel(name)}/files/1?after={needed}:1", b"1")[0] == 201

    last = call(paylo, "GET", file)[1]["revisions"][99]["history"][-1]
    ended = {"revision": 100, "status": "withdrawn", "at": last["at"], **reason}
    listed, page = [], {"next": ""}
    while "next" in page and len(listed) < 100:  # A page ends early once it's large.
        page = call(OPERATOR, "GET", f"/channels?state=blocked&limit=100&from={page['next']}")[1]
        listed += page["channels"]
    listed = listed[:100]  # The other checks' channels come after these.
    assert [len(channel["why"]) for channel in listed] == list(range(1, 101))
    assert all(channel["why"][-1]["ended"] == ended for channel in listed)
    assert call(paylo, "GET", f"/channels/{0:064}")[1]["why"][0]["ended"] == ended


def check_many_expiring(paylo, bank, count=10_000):
    funding = "f" * 64
    open_channel(funding)

    # A machine that's too slow to deposit them all by the cut-off starts again, with a later one.
    for lead in [15, 45, 135]:
        channel, cutoff = open_channel(f"friday-{lead}"), time.time() + lead
        after = "&".join(f"after={funding}:{number}" for number in range(1, 33))
        refusals = deposit_all(paylo, channel, range(1, count + 1), f"{after}&cutoff={rfc3339(cutoff)}")
        assert refusals <= {"cutoff_passed"}, refusals
        if not refusals:
            break
    assert call(paylo, "PUT", f"{channel}/files/{count + 1}", b"Monday")[0] == 201

    last = f"{channel}/files/{count}"
    was_a_circle = f"/channels/{funding}/files/1?after=friday-{lead}:{count + 1}"
    checks = [
        lambda: call(paylo, "PUT", was_a_circle, b"")[1]["file"]["status"] == "waiting",
        lambda: call(bank, "POST", f"{channel}/pickup")[1]["file"]["number"] == count + 1,
        lambda: call(paylo, "GET", last)[1]["revisions"][0]["status"] == "expired",
        lambda: call(paylo, "PUT", f"{last}?{after}", b"")[1]["file"]["status"] == "expired",
        lambda: call(paylo, "POST", f"{last}/revisions/1/recall", {"reason": "late"})[1]["error"] == "expired",
        lambda: {file["progress"] for file in call(bank, "GET", f"{channel}/files")[1]["files"][1:]} == {"void"},
        lambda: call(OPERATOR, "GET", channel)[1]["why"][0]["file"].endswith(f":{count + 1}"),
        lambda: call(paylo, "GET", "/cutoffs?limit=100")[1]["revisions"][99]["status"] == "expired",
        lambda: call(bank, "GET", "/cutoffs") == (200, {"revisions": []}),
    ] * 8
    wait_until(cutoff)
    with ThreadPoolExecutor(len(checks)) as pool:
        agreed = list(pool.map(lambda check: check(), checks))
    assert all(agreed), agreed


def main():
    with Server() as server:
        paylo, bank = register("paylo"), register("bank")
        check_broken_uploads(paylo)
        check_races(paylo, bank)
        check_most_prerequisites_and_revisions(paylo)
        check_largest_endings(paylo)
        check_many_expiring(paylo, bank)

        channel = open_channel("payouts")
        largest = os.urandom(1 << 20) * (LARGEST_FILE >> 20)
        assert call(paylo, "PUT", f"{channel}/files/1", largest)[0] == 201

        server.kill()
        server.start()
        offered = call(bank, "POST", f"{channel}/pickup")[1]["file"]
        assert offered["sha256"] == hashlib.sha256(largest).hexdigest()
        assert call(bank, "GET", f"{channel}/files/1/revisions/1/content") == (200, largest)

        server.process.terminate()
        assert server.process.wait(30) == 0, "the server didn't stop cleanly"


if __name__ == "__main__":
    main()
