#!/usr/bin/env python3
"""A report that's short of memory resets its own connection, and does nothing to anyone else's."""
import threading
from concurrent.futures import ThreadPoolExecutor

from harness import LONGEST_NAME, Server, file_all, filing, sign_in, sign_in_once_free

FIT = "FIT A 1"
TRY = "TRY A 2026-01-01 0:0 1:11"

LEAST_LIMIT_MB = 16  # The server takes no lower one.
LEAST_ROOM_KB = 64


def expect_receipt(client, request, number):
    assert client.ask(request) in [f"OK {number} unrated - - -", "ERR try_again"]


def a_long_report():
    with Server("one-site", 24):
        assert sign_in("olga").ask("RATE A 2026-01-01 0:0 1:10") == "OK 1"
        entries = file_all([filing("A", n) for n in range(100_000)], 20)
        ann = sign_in("ann")
        expect_receipt(ann, filing("TAY", 1), 1)
        for number, request in enumerate([FIT, TRY], start=2):
            lines = sign_in("olga").report(request)
            assert lines is None or len(lines) == entries + 1
            expect_receipt(ann, filing("TAY", number), number)
            sign_in("bo")


def a_long_list_of_sites():
    with Server("many-sites", 1024):
        assert file_all([filing(f"S{n}", 1) for n in range(100_000)], 30) == 100_000

    with Server("many-sites", 36):
        ann = sign_in("ann")
        lines = sign_in("olga").report("SITES")
        assert lines is None or len(lines) == 100_001
        expect_receipt(ann, filing("S1", 1), 1)
        sign_in("bo")


def keep_filing(client, is_done):
    while not is_done.wait(0.001):
        assert client.ask(filing("B", 1)) in ["OK 1 unrated - - -", "ERR try_again"]


def others_are_served_as_before(folder, megabytes, request, whole):
    """Olga asks a few times, while Ann files. Returns whether the report ever came."""
    with Server(folder, megabytes), ThreadPoolExecutor(3) as pool:
        ann, is_done, short_report = sign_in("ann"), threading.Event(), TRY.replace(" A ", " B ")
        before = ann.ask(filing("B", 1)), sign_in("olga").report(short_report)
        assert before[1] is not None

        tablets = [pool.submit(keep_filing, sign_in("ann"), is_done) for _ in range(3)]
        try:
            for _ in range(3):
                lines = sign_in_once_free("olga").report(request)
                if lines is not None:
                    assert lines == whole
                    break
        finally:
            is_done.set()

        for tablet in tablets:
            tablet.result()
        assert (ann.ask(filing("B", 1)), sign_in("olga").report(short_report)) == before
        sign_in("bo")

        # The connections that were reset have given back their places.
        held = [sign_in_once_free("olga") for _ in range(megabytes)]
        assert held[0].ask("RATINGS B") == "OK 0"
        return lines is not None


def least_limit_with_room(folder):
    """Returns the least limit at which the server starts with LEAST_ROOM_KB for a request.

    That's an eighth of what's left below 7/8 of the limit, and the runtime stops every task from
    15/16. So it leaves at least 1.5 MB for the test's own connections, which could otherwise be
    reset even if nobody asked for a report. It's measured because it depends on the build, and a
    development build needs about 1 MB more than a release.
    """
    for megabytes in range(LEAST_LIMIT_MB, 32):
        with Server(folder, megabytes) as server:
            if not server.has_listened:
                assert server.exit_code() == 1
            elif int(server.wait_for_log(r"needs more than (\d+) KB")[1]) >= LEAST_ROOM_KB:
                return megabytes
    raise AssertionError("the data takes far more memory than it did")


def no_limit_lets_a_report_harm_others(folder, name, filings, requests):
    """The limit rises from just over what the data and the code take, until the report fits."""
    with Server(folder, 1024):
        assert sign_in("olga").ask("RATE A 2026-01-01 0:0 1:10") == "OK 1"
        assert sign_in("ann").ask(filing("B", 1)) == "OK 1 unrated - - -"
        assert file_all(filings, 20, name) == len(filings)
        wholes = [sign_in("olga").report(request) for request in requests]

    least = least_limit_with_room(folder)
    for request, whole in zip(requests, wholes):
        megabytes = least
        while not others_are_served_as_before(folder, megabytes, request, whole):
            megabytes += megabytes // 5
            assert megabytes < 128, "it never came"
        assert megabytes > least, "it was never short of memory"


a_long_report()
a_long_list_of_sites()
at_one_site = [filing("A", n) for n in range(30_000)]
no_limit_lets_a_report_harm_others("long-name", LONGEST_NAME, at_one_site, [FIT, TRY])
at_long_codes = [filing(f"S{n}".ljust(64, "_"), 1) for n in range(36_000)]
no_limit_lets_a_report_harm_others("long-codes", "ann", at_long_codes, ["SITES"])
