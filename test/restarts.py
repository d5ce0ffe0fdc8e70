#!/usr/bin/env python3
"""Near its memory limit, a server that's restarted answers, or exits and says why."""
import time
from contextlib import suppress

from harness import Client, Server, file_all, filing, sign_in


def first_register():
    return sign_in("olga").ask("REGISTER S1")


def the_same_data_is_served_at_the_same_limit():
    with Server("data", 64):
        assert file_all([filing(f"S{n % 5000}", n) for n in range(320_000)], 30) == 320_000
        assert first_register() == "OK 64"

    for megabytes in [64, 256]:
        with Server("data", megabytes):
            assert first_register() == "OK 64"


def a_full_server_comes_back(sites):
    """A restart loads a snapshot that was taken partway, and runs the later filings again."""
    folder = f"full-{sites}"
    with Server(folder, 24):
        filings = [filing(f"S{n % sites}", n) for n in range(170_000)]
        assert file_all(filings, 20) < len(filings)
        before = first_register()

    with Server(folder, 24):
        assert first_register() == before


def answered_client(name):
    """Returns the client if it signed in and its filing got a reply, and otherwise None."""
    with suppress(OSError):
        client = Client(name, timeout=2)
        if client.greeting == f"OK {name}" and client.ask(filing("S0", 0)):
            return client


def answers_or_exits(megabytes):
    """Returns whether it started. If so, it has to bear nearly all the connections that it has room
    for, which take memory too."""
    with Server("data", megabytes) as server:
        if not server.has_listened:
            server.process.wait(timeout=30)
            assert server.has_exited_for_memory()
            return False

        held = []
        for name in ["ann", "olga"] * (int(megabytes) - 2):
            held.append(answered_client(name))
            if not held[-1]:
                break

        deadline = time.monotonic() + 20
        while not server.has_exited_for_memory() and not answered_client("bo"):
            assert time.monotonic() < deadline, f"it's silent at {megabytes} MB"
            time.sleep(0.1)

        server.kill()
        return True


def no_limit_leaves_it_silent():
    """This closes in on the least memory that the server starts with."""
    too_little, enough = 16, 64
    assert not answers_or_exits(too_little) and answers_or_exits(enough)
    while enough - too_little > 0.1:
        between = (too_little + enough) / 2
        if answers_or_exits(between):
            enough = between
        else:
            too_little = between

    with Server("data", 256):
        assert first_register() == "OK 64"


the_same_data_is_served_at_the_same_limit()
no_limit_leaves_it_silent()
for sites in [300, 2_000, 20_000]:
    a_full_server_comes_back(sites)
