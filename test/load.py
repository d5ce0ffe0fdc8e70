#!/usr/bin/env python3
"""Runs the built server on real sockets, with many tablets and sites, a kill, the longest rating
and reports.

An argument sets how many measurements each tablet files.
"""
import sys
import time
from concurrent.futures import ThreadPoolExecutor
from decimal import ROUND_HALF_UP, Decimal
from itertools import groupby

from harness import PORT, Server, filing, sign_in, token_of, tokens_for

TABLETS = [f"tablet{index}" for index in range(200)]
TOKENS = tokens_for(TABLETS + ["olga"])
FILINGS_EACH = int(sys.argv[1]) if len(sys.argv) > 1 else 50
MAX_LINE_SIZE = 64 << 10
MOST_POINTS = 6700
LONGEST_CURVE = " ".join(f"{stage}:{stage}" for stage in range(MOST_POINTS))


def words_of_listing(client, request):
    first, *lines = client.report(request)
    assert first == f"OK {len(lines)}", first
    return [line.split() for line in lines]


def file_one_at_a_time(name):
    """Returns (number, name, discharge) for each of a tablet's filings."""
    client, receipts = sign_in(name), []
    for discharge in range(FILINGS_EACH):
        reply = client.ask(f"FILE AVON 2026-05-01T10:00:00Z 100 {discharge}").split()
        assert reply[0] == "OK" and reply[3:5] == ["1", "100.0000"], reply
        receipts.append((int(reply[1]), name, discharge))
    return receipts


def add_longest_rating(olga):
    line = f"RATE AVON 2026-01-01 {LONGEST_CURVE}".ljust(MAX_LINE_SIZE)
    assert olga.ask(line) == "OK 1"
    [rating] = words_of_listing(olga, "RATINGS AVON")
    assert len(rating) == 2 + MOST_POINTS
    assert olga.ask(line + " ") == "ERR line_too_long"


def go_back_to_longest_rating(olga):
    line = f"RATE TAY 2026-01-01 {LONGEST_CURVE}"
    assert olga.ask(line) == "OK 1"
    assert olga.ask(f"{line}.1") == "OK 2"
    assert olga.ask(line) == "ERR replaced"
    assert olga.ask(f"{line} OVER 1".ljust(MAX_LINE_SIZE)) == "ERR not_in_force"
    assert olga.ask(f"{line} OVER 2".ljust(MAX_LINE_SIZE)) == "OK 3"


def check_register(receipts):
    register = words_of_listing(sign_in("olga"), "REGISTER AVON")
    assert [(int(entry[0]), entry[1], float(entry[4])) for entry in register] == receipts


def check_report(request, rating, receipts):
    """Entry 1 is excluded, and the curve expects 100, so each percentage is a whole number."""
    (_, _, *figures), *lines = [line.split() for line in sign_in("olga").report(request)]
    percentages = [discharge - 100 for _, _, discharge in receipts]
    assert [(int(line[0]), line[6], line[8]) for line in lines] == [
        (at + 1, rating, f"{percent}.00%") for at, percent in enumerate(percentages)
    ]
    assert [line[9:] for line in lines] == [["ice", "olga"]] + [["-", "-"]] * (len(lines) - 1)

    counted = percentages[1:]
    means = [Decimal(total) / len(counted) for total in (sum(counted), sum(map(abs, counted)))]
    side, run = next(groupby((each > 0) - (each < 0) for each in reversed(counted)))
    assert figures == [
        str(len(counted)),
        *(f"{mean.quantize(Decimal('0.01'), ROUND_HALF_UP) + 0}%" for mean in means),
        str(side * len(list(run))),
    ], figures


def check_reports_at_once(receipts):
    longest_draft = f"TRY AVON 2026-01-01 {LONGEST_CURVE}".ljust(MAX_LINE_SIZE)
    requests = [("FIT AVON 1", "1"), (longest_draft, "2")] * 5
    with ThreadPoolExecutor(len(requests)) as pool:
        list(pool.map(lambda each: check_report(*each, receipts), requests))


def file_at_new_sites(name):
    """Returns their codes, which are of the longest size. One more site is the tablet's token."""
    client = sign_in(name)
    codes = [f"{index}.{name}".upper().ljust(64, "_") for index in range(FILINGS_EACH)]
    for code in codes + [token_of(name)]:
        assert client.ask(filing(code, 1)).startswith("OK 1 ")
    return codes


def check_sites_at_once(entries_at_avon):
    with ThreadPoolExecutor(len(TABLETS)) as pool:
        lines = [[code, "1", "0"] for each in pool.map(file_at_new_sites, TABLETS) for code in each]
        lines = sorted(lines + [["AVON", str(entries_at_avon), "1"], ["TAY", "0", "3"]])
        listings = pool.map(lambda _: words_of_listing(sign_in("olga"), "SITES"), range(10))
        assert all(listing == lines for listing in listings)


with Server("data", tokens=TOKENS) as server:
    assert server.has_listened
    add_longest_rating(sign_in("olga"))
    go_back_to_longest_rating(sign_in("olga"))

    began = time.monotonic()
    with ThreadPoolExecutor(len(TABLETS)) as pool:
        receipts = sorted(each for own in pool.map(file_one_at_a_time, TABLETS) for each in own)
    print(f"{len(receipts)} filings in {time.monotonic() - began:.1f} s")
    assert [number for number, _, _ in receipts] == list(range(1, len(receipts) + 1))

    # A second server on the same data would give out the same numbers.
    with Server("data", tokens=TOKENS, port=PORT + 1) as second:
        assert second.exit_code() == 3

    assert sign_in("olga").ask("EXCLUDE AVON 1 ice") == "OK ice olga"
    server.kill()

with Server("data", tokens=TOKENS) as server:
    assert server.has_listened
    check_register(receipts)
    check_reports_at_once(receipts)
    reply = sign_in("olga").ask("FILE AVON 2026-05-02T10:00:00Z 100 100")
    assert reply.startswith(f"OK {len(receipts) + 1} excellent "), reply
    check_sites_at_once(len(receipts) + 1)
    server.stop()
