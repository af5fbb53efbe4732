#!/usr/bin/env python3
"""Recalls and answers a hundred files on a server whose memory another party has filled."""
import sys

sys.dont_write_bytecode = True
from full_server_steps import check_settled, fill_memory, settle_all
from harness import Server, deposit_all, open_channel, register


def main():
    with Server(STET_MEMORY="64M") as server:
        paylo, bank = register("paylo"), register("bank")
        channel = open_channel("pay")
        assert deposit_all(paylo, channel, range(1, 101)) == set()
        fill_memory("z" * 64)  # A long name fills it sooner.
        settle_all(paylo, bank, channel)

        server.kill()
        server.start()
        check_settled(paylo, channel)


if __name__ == "__main__":
    main()
