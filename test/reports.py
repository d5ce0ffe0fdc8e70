#!/usr/bin/env python3
"""A report that's short of memory resets its own connection, and does nothing to anyone else's."""
from harness import Server, file_all, filing, sign_in

FIT = "FIT A 1"
TRY = "TRY A 2026-01-01 0:0 1:11"


def expect_receipt(client, request, number):
    assert client.ask(request) in [f"OK {number} unrated - - -", "ERR try_again"]


def a_long_report():
    with Server("one-site", 24):
        assert sign_in("olga").ask("RATE A 2026-01-01 0:0 1:10") == "OK 1"
        entries = file_all([filing("A", n) for n in range(100_000)], 20)
        ann = sign_in("ann")
        expect_receipt(ann, filing("TAY", 1), 1)
        for number, request in enumerate([FIT, TRY], start=2):
            lines = sign_in("olga").report(request)
            assert lines is None or len(lines) == entries + 1
            expect_receipt(ann, filing("TAY", number), number)
            sign_in("bo")


def a_long_list_of_sites():
    with Server("many-sites", 1024):
        assert file_all([filing(f"S{n}", 1) for n in range(100_000)], 30) == 100_000

    with Server("many-sites", 36):
        ann = sign_in("ann")
        lines = sign_in("olga").report("SITES")
        assert lines is None or len(lines) == 100_001
        expect_receipt(ann, filing("S1", 1), 1)
        sign_in("bo")


a_long_report()
a_long_list_of_sites()
