"""The steps that full_server.py shares with slow/full_memory.py. It isn't a test itself."""
import itertools
from concurrent.futures import ThreadPoolExecutor

from harness import OPERATOR, call, register

REASON = {"reason": "x" * 1000}


def fill_memory(needed, query=""):
    zenith = register("zenith")
    for name in ["z", needed]:
        assert call(OPERATOR, "POST", "/channels", {"name": name, "sender": "zenith", "receiver": "paylo"})[0] == 201

    after = "&".join(f"after={needed}:{number}" for number in range(1, 33)) + query
    numbers = itertools.count(1)

    def first_refusal(_):
        statuses = (call(zenith, "PUT", f"/channels/z/files/{number}?{after}", b"")[0] for number in numbers)
        return next(status for status in statuses if status != 201)

    with ThreadPoolExecutor(4) as pool:
        assert set(pool.map(first_refusal, range(4))) == {507}


def settle_all(paylo, bank, channel):
    def act(token, number, action, body=None):
        status, reply = call(token, "POST", f"{channel}/files/{number}/revisions/1/{action}", body)
        return status, reply.get("status")

    def pick_up():
        return call(bank, "POST", f"{channel}/pickup")[1]["file"]["number"]

    for number in range(1, 98):
        assert act(paylo, number, "recall", REASON) == (200, "withdrawn"), number
    assert pick_up() == 98 and act(bank, 98, "reject", REASON) == (200, "rejected")
    assert pick_up() == 99 and act(paylo, 99, "recall", REASON) == (202, "recall_requested")
    assert act(bank, 99, "agree-recall") == (200, "recalled")
    assert pick_up() == 100 and act(bank, 100, "accept") == (200, "accepted")


def check_settled(paylo, channel):
    for number, status in enumerate(["withdrawn"] * 97 + ["rejected", "recalled", "accepted"], 1):
        [revision] = call(paylo, "GET", f"{channel}/files/{number}")[1]["revisions"]
        reasons = [event["reason"] for event in revision["history"] if "reason" in event]
        assert (revision["status"], reasons) == (status, [] if status == "accepted" else [REASON["reason"]])
