#!/usr/bin/env python3
"""One name is signed in on at most half of the connections that the server has room for."""
from harness import Client, Server, filing, sign_in, sign_in_once_free


def expect_refused(name):
    client = Client(name)
    assert client.greeting == "ERR try_again", (name, client.greeting)
    assert client.read() == ""
    return client


def a_tablet_leaks_connections():
    with Server("leaks", 64):  # There's room for 128.
        held = [sign_in("bo") for _ in range(64)]
        refused = [expect_refused("bo") for _ in range(200)]  # His ends of these stay open.
        assert sign_in("ann").ask(filing("AVON", 1)) == "OK 1 unrated - - -"
        assert held[0].ask(filing("AVON", 1)) == "OK 2 unrated - - -"

        held[1].close()
        assert held[2].ask("HELLO") == "ERR unknown_command" and held[2].read() == ""
        held += [sign_in_once_free("bo") for _ in range(2)]
        expect_refused("bo")


a_tablet_leaks_connections()
