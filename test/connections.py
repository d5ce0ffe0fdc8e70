#!/usr/bin/env python3
"""One name is signed in on at most half of the connections that the server has room for. Strangers
keep nobody out, and a client that has finished sending is still answered.
"""
import socket
import struct
import threading
import time
from concurrent.futures import ThreadPoolExecutor
from contextlib import ExitStack, contextmanager, suppress

from harness import NAMES, Client, Server, connect, filing, sign_in, sign_in_once_free, token_of


def expect_refused(name):
    client = Client(name)
    assert client.greeting == "ERR try_again", (name, client.greeting)
    assert client.read() == ""
    return client


def a_tablet_leaks_connections():
    with Server("leaks", 64):  # There's room for 128.
        held = [sign_in("bo") for _ in range(64)]
        refused = [expect_refused("bo") for _ in range(200)]  # His ends of these stay open.
        assert sign_in("ann").ask(filing("AVON", 1)) == "OK 1 unrated - - -"
        assert held[0].ask(filing("AVON", 1)) == "OK 2 unrated - - -"

        held[1].close()
        assert held[2].ask("HELLO") == "ERR unknown_command" and held[2].read() == ""
        held += [sign_in_once_free("bo") for _ in range(2)]
        expect_refused("bo")


def expect_others_served(name):
    for other in NAMES:
        if other != name:
            client = sign_in(other)
            assert client.ask(filing("AVON", 1)).startswith("OK ")
            client.close()


def a_name_gets_exactly_half(name, megabytes):
    """Its connections all sign in at once. There's room for two in each megabyte."""
    room = int(megabytes * 2)
    with Server(f"half-{name}", megabytes), ThreadPoolExecutor(room) as pool:
        clients = list(pool.map(lambda _: Client(name), range(room - 1)))
        held = [client for client in clients if client.greeting != "ERR try_again"]
        assert [client.greeting for client in held] == [f"OK {name}"] * (room // 2)
        expect_others_served(name)
        assert all(client.ask(filing("TAY", 1)) == "OK 1 unrated - - -" for client in held)


def reset(client):
    client.socket.setsockopt(socket.SOL_SOCKET, socket.SO_LINGER, struct.pack("ii", 1, 0))
    client.close()


ENDINGS = [
    Client.close,
    reset,
    lambda client: client.socket.shutdown(socket.SHUT_WR),
    lambda client: client.ask("HELLO"),
    lambda client: client.ask("x" * 70_000),
    lambda client: (client.socket.sendall(b"FILE AV"), client.close()),
    lambda client: (client.send(filing("AVON", 2)), reset(client)),
    lambda client: (client.send("SITES"), reset(client)),
]


def each_ending_frees_one_place():
    with Server("endings", 16):
        held = [sign_in("olga") for _ in range(16)]
        for at, end in enumerate(ENDINGS):
            end(held[at])
            held.append(sign_in_once_free("olga"))
            expect_refused("olga")


@contextmanager
def still_sending():
    """Gives a list of clients, each of which goes on sending for as long as it can."""
    clients, is_done = [], threading.Event()

    def trickle():
        while not is_done.wait(0.005):
            for client in list(clients):
                with suppress(OSError):
                    client.socket.send(b"x")

    thread = threading.Thread(target=trickle)
    thread.start()
    try:
        yield clients
    finally:
        is_done.set()
        thread.join()


def closed_for(request, reply):
    client = sign_in_once_free("bo")
    assert client.ask(request) == reply
    return client


def closed_connections_leave_room(folder, held_count, get_closed):
    """Bo takes no notice of being closed, on four times the connections that there's room for."""
    with Server(folder, 16), still_sending() as clients:
        held = [sign_in("bo") for _ in range(held_count)]
        for _ in range(128):
            clients.append(get_closed())
            time.sleep(0.01)  # It sends more before the next one connects.
        expect_others_served("bo")
        assert held[0].ask(filing("TAY", 1)) == "OK 1 unrated - - -"


def strangers_keep_nobody_out():
    with Server("strangers", 64), ExitStack() as strangers:  # There's room for 128.
        ann = sign_in("ann")
        for _ in range(200):
            strangers.enter_context(connect())
        sign_in("olga")
        assert ann.ask(filing("AVON", 10)) == "OK 1 unrated - - -"


def a_client_that_has_finished_sending_is_answered():
    requests = [f"AUTH {token_of('olga')}", "FILE\tAVON  2026-05-01T10:00:00Z 1 10", "SITES"]
    with Server("finished"), connect() as olga:
        olga.sendall("".join(f"{request}\r\n" for request in requests).encode())
        olga.shutdown(socket.SHUT_WR)
        assert olga.makefile("rb").read() == b"OK olga\nOK 1 unrated - - -\nOK 1\nAVON 1 0\n"


a_tablet_leaks_connections()
a_name_gets_exactly_half("ann", 16)
a_name_gets_exactly_half("olga", 24.5)
each_ending_frees_one_place()
closed_connections_leave_room("refused", 16, lambda: expect_refused("bo"))
closed_connections_leave_room("unknown", 15, lambda: closed_for("HELLO", "ERR unknown_command"))
closed_connections_leave_room("long", 15, lambda: closed_for("x" * 65_537, "ERR line_too_long"))
strangers_keep_nobody_out()
a_client_that_has_finished_sending_is_answered()
