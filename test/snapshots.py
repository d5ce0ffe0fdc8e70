#!/usr/bin/env python3
"""A snapshot that's short of memory doesn't end the server, whatever a report is using."""
import threading
from concurrent.futures import ThreadPoolExecutor

from harness import LONGEST_NAME, Server, file_all, filing, sign_in, sign_in_once_free


def keep_reporting(is_done):
    while not is_done.is_set():
        sign_in_once_free("olga").report("FIT A 1")


def snapshots_are_saved_beside_reports(folder, name, entries, limits):
    """Repeats grow the log, and so bring on snapshots, but add no data. Each stop saves one too."""
    with Server(folder, 1024):
        assert sign_in("olga").ask("RATE A 2026-01-01 0:0 1:10") == "OK 1"
        assert file_all([filing("A", n) for n in range(entries)], 10, name) == entries

    for megabytes in limits:
        with Server(folder, megabytes) as server, ThreadPoolExecutor(1) as pool:
            is_done = threading.Event()
            office = pool.submit(keep_reporting, is_done)
            try:
                file_all([filing("B", 1)] * 60_000, 10, LONGEST_NAME)
            finally:
                is_done.set()
            office.result()
        assert "couldn't save a last snapshot" not in server.log()


snapshots_are_saved_beside_reports("short-name", "ann", 50_000, range(28, 48, 4))
snapshots_are_saved_beside_reports("long-name", LONGEST_NAME, 15_000, [16, 24, 32])
