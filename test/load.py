#!/usr/bin/env python3
"""Runs the built server on real sockets, with many tablets and sites, a kill, the longest rating
and reports.

The test runner sets PROGRAM and PORT. An argument sets how many measurements each tablet files.
"""
import os
import socket
import subprocess
import sys
import time
from concurrent.futures import ThreadPoolExecutor
from decimal import ROUND_HALF_UP, Decimal
from itertools import groupby

PORT = int(os.environ["PORT"])
TABLETS = [f"tablet{index}" for index in range(200)]
FILINGS_EACH = int(sys.argv[1]) if len(sys.argv) > 1 else 50
MAX_LINE_SIZE = 64 << 10


def token_of(name):
    return f"{name}-0123456789abcdef"


def start_server(port):
    tokens = ",".join(f"{name}:{token_of(name)}" for name in TABLETS + ["office"])
    return subprocess.Popen(
        [os.environ["PROGRAM"], "--listen", f"127.0.0.1:{port}", "--data", "data"],
        env={**os.environ, "TOKENS": tokens, "OFFICE": "office"},
        stdout=subprocess.PIPE,
    )


class Client:
    def __init__(self, name):
        self.socket = socket.create_connection(("127.0.0.1", PORT), timeout=60)
        self.lines = self.socket.makefile("r")
        assert self.ask(f"AUTH {token_of(name)}") == ["OK", name]

    def ask(self, request):
        self.socket.sendall(f"{request}\n".encode())
        return self.lines.readline().split()

    def listing(self, request):
        figures, lines = self.report(request)
        assert figures == []
        return lines

    def report(self, request):
        """Returns the words after the count, and the lines."""
        status, count, *figures = self.ask(request)
        assert status == "OK", count
        return figures, [self.lines.readline().split() for _ in range(int(count))]


def file_all(name):
    """Returns (number, name, discharge) for each of a tablet's filings."""
    client, receipts = Client(name), []
    for discharge in range(FILINGS_EACH):
        reply = client.ask(f"FILE AVON 2026-05-01T10:00:00Z 100 {discharge}")
        assert reply[0] == "OK" and reply[3:5] == ["1", "100.0000"], reply
        receipts.append((int(reply[1]), name, discharge))
    return receipts


def add_longest_rating(office):
    points = [f"{stage}:{stage}" for stage in range(6700)]
    line = f"RATE AVON 2026-01-01 {' '.join(points)}".ljust(MAX_LINE_SIZE)
    assert office.ask(line) == ["OK", "1"]
    [rating] = office.listing("RATINGS AVON")
    assert len(rating) == 2 + len(points)
    assert office.ask(line + " ") == ["ERR", "line_too_long"]


def go_back_to_longest_rating(office):
    points = " ".join(f"{stage}:{stage}" for stage in range(6700))
    line = f"RATE TAY 2026-01-01 {points}"
    assert office.ask(line) == ["OK", "1"]
    assert office.ask(f"{line}.1") == ["OK", "2"]
    assert office.ask(line) == ["ERR", "replaced"]
    assert office.ask(f"{line} OVER 1".ljust(MAX_LINE_SIZE)) == ["ERR", "not_in_force"]
    assert office.ask(f"{line} OVER 2".ljust(MAX_LINE_SIZE)) == ["OK", "3"]


def check_register(receipts):
    register = Client("office").listing("REGISTER AVON")
    assert [(int(entry[0]), entry[1], float(entry[4])) for entry in register] == receipts


def check_report(request, rating, receipts):
    """Entry 1 is excluded, and the curve expects 100, so each percentage is a whole number."""
    figures, lines = Client("office").report(request)
    percentages = [discharge - 100 for _, _, discharge in receipts]
    assert [(int(line[0]), line[6], line[8]) for line in lines] == [
        (at + 1, rating, f"{percent}.00%") for at, percent in enumerate(percentages)
    ]
    assert [line[9:] for line in lines] == [["ice", "office"]] + [["-", "-"]] * (len(lines) - 1)

    counted = percentages[1:]
    means = [Decimal(total) / len(counted) for total in (sum(counted), sum(map(abs, counted)))]
    side, run = next(groupby((each > 0) - (each < 0) for each in reversed(counted)))
    assert figures == [
        str(len(counted)),
        *(f"{mean.quantize(Decimal('0.01'), ROUND_HALF_UP) + 0}%" for mean in means),
        str(side * len(list(run))),
    ], figures


def check_reports_at_once(receipts):
    points = " ".join(f"{stage}:{stage}" for stage in range(6700))
    longest_draft = f"TRY AVON 2026-01-01 {points}".ljust(MAX_LINE_SIZE)
    requests = [("FIT AVON 1", "1"), (longest_draft, "2")] * 5
    with ThreadPoolExecutor(len(requests)) as pool:
        list(pool.map(lambda each: check_report(*each, receipts), requests))


def file_at_new_sites(name):
    """Returns their codes, which are of the longest size. One more site is the tablet's token."""
    client = Client(name)
    codes = [f"{index}.{name}".upper().ljust(64, "_") for index in range(FILINGS_EACH)]
    for code in codes + [token_of(name)]:
        assert client.ask(f"FILE {code} 2026-05-01T10:00:00Z 1 1")[:2] == ["OK", "1"]
    return codes


def check_sites_at_once(entries_at_avon):
    with ThreadPoolExecutor(len(TABLETS)) as pool:
        lines = [[code, "1", "0"] for each in pool.map(file_at_new_sites, TABLETS) for code in each]
        lines = sorted(lines + [["AVON", str(entries_at_avon), "1"], ["TAY", "0", "3"]])
        assert all(pool.map(lambda _: Client("office").listing("SITES") == lines, range(10)))


server = start_server(PORT)
try:
    assert server.stdout.readline(), "the server didn't start"
    add_longest_rating(Client("office"))
    go_back_to_longest_rating(Client("office"))

    began = time.monotonic()
    with ThreadPoolExecutor(len(TABLETS)) as pool:
        receipts = sorted(receipt for each in pool.map(file_all, TABLETS) for receipt in each)
    print(f"{len(receipts)} filings in {time.monotonic() - began:.1f} s")
    assert [number for number, _, _ in receipts] == list(range(1, len(receipts) + 1))

    # A second server on the same data would give out the same numbers.
    second = start_server(PORT + 1)
    try:
        assert second.wait(timeout=60) == 3
    finally:
        second.kill()

    assert Client("office").ask("EXCLUDE AVON 1 ice") == ["OK", "ice", "office"]
    server.kill()
    server.wait()
    server = start_server(PORT)
    assert server.stdout.readline(), "the server didn't start again"
    check_register(receipts)
    check_reports_at_once(receipts)
    reply = Client("office").ask("FILE AVON 2026-05-02T10:00:00Z 100 100")
    assert reply[:3] == ["OK", str(len(receipts) + 1), "excellent"], reply
    check_sites_at_once(len(receipts) + 1)

    server.terminate()
    assert server.wait(timeout=60) == 0
finally:
    server.kill()
