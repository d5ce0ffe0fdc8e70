#!/usr/bin/env python3
"""Near its memory limit, a server that's restarted answers, or exits and says why."""
from harness import Server, file_all, filing, sign_in


def first_register():
    return sign_in("olga").ask("REGISTER S1")


def the_same_data_is_served_at_the_same_limit():
    with Server("data", 64):
        assert file_all([filing(f"S{n % 5000}", n) for n in range(320_000)], 30) == 320_000
        assert first_register() == "OK 64"

    for megabytes in [64, 256]:
        with Server("data", megabytes):
            assert first_register() == "OK 64"


the_same_data_is_served_at_the_same_limit()
