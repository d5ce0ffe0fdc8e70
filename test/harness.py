"""Helpers for the scripts that run the built server, for what a scene can't show.

The test runner sets PROGRAM and PORT.
"""
import os
import re
import socket
import subprocess
import tempfile
import time
from concurrent.futures import ThreadPoolExecutor

PORT = int(os.environ["PORT"])
LONGEST_NAME = "n" * 255
NAMES = ["olga", "ann", "bo", LONGEST_NAME]


def token_of(name):
    return f"{name}-0123456789abcdef"


def filing(site, discharge):
    return f"FILE {site} 2026-05-01T10:00:00Z 1 {discharge}"


def tokens_for(names):
    return ",".join(f"{name}:{token_of(name)}" for name in names)


class Server:
    """Runs for the length of a `with`, and is then stopped by SIGTERM. Olga is office staff."""

    def __init__(self, folder, megabytes=None, tokens=tokens_for(NAMES), port=PORT):
        settings = {
            "TOKENS": tokens,
            "OFFICE": "olga",
            "DATA_THERE": str(int(os.path.exists(folder))),
        }
        if megabytes:
            settings["STET_MEMORY"] = f"{int(megabytes * 1024)}K"
        self.log_file = tempfile.NamedTemporaryFile()
        self.process = subprocess.Popen(
            [os.environ["PROGRAM"], "--listen", f"127.0.0.1:{port}", "--data", folder],
            env={**os.environ, **settings},
            stdout=subprocess.PIPE,
            stderr=self.log_file,
        )
        self.has_listened = bool(self.process.stdout.readline())

    def log(self):
        with open(self.log_file.name) as file:
            return file.read()

    def wait_for_log(self, pattern):
        """Returns the first match, once there is one."""
        deadline = time.monotonic() + 20
        while not (match := re.search(pattern, self.log())):
            assert time.monotonic() < deadline, f"it never logged {pattern}"
            time.sleep(0.02)
        return match

    def exit_code(self):
        """Waits for it to exit."""
        return self.process.wait(timeout=60)

    def stop(self):
        self.process.terminate()
        assert self.exit_code() == 0, self.log()[-2000:]

    def kill(self):
        self.process.kill()
        self.process.wait()

    def has_exited_for_memory(self):
        """If it has exited, it has to be with 1, and to have said that memory is short."""
        if self.process.poll() is None:
            return False
        assert self.process.returncode == 1 and "memory is too short" in self.log()
        return True

    def __enter__(self):
        return self

    def __exit__(self, failure, *_):
        try:
            if failure:
                print(self.log()[-2000:])
            elif self.process.poll() is None:
                self.stop()
        finally:
            self.kill()


def connect(timeout=30):
    return socket.create_connection(("127.0.0.1", PORT), timeout=timeout)


class Client:
    """Connects and sends AUTH, whose reply is `greeting`."""

    def __init__(self, name, timeout=30):
        self.socket = connect(timeout)
        self.lines = self.socket.makefile("r")
        self.greeting = self.ask(f"AUTH {token_of(name)}")

    def send(self, request):
        self.socket.sendall(f"{request}\n".encode())

    def read(self):
        """Returns the next line, which is empty if the server has closed the connection."""
        return self.lines.readline().removesuffix("\n")

    def ask(self, request):
        self.send(request)
        return self.read()

    def report(self, request):
        """Returns all the lines of the reply, or None if the connection was reset."""
        try:
            first = self.ask(request)
            assert first.startswith("OK "), first
            lines = [self.read() for _ in range(int(first.split()[1]))]
        except ConnectionResetError:
            return None
        assert all(lines), "it was cut short, and not reset"
        return [first] + lines

    def close(self):
        self.lines.close()
        self.socket.close()


def sign_in(name):
    client = Client(name)
    assert client.greeting == f"OK {name}", (name, client.greeting)
    return client


def sign_in_once_free(name):
    """Allows time for the server to see that one of that name's connections has ended."""
    deadline = time.monotonic() + 20
    while (client := Client(name)).greeting == "ERR try_again" and time.monotonic() < deadline:
        client.close()
        time.sleep(0.02)
    assert client.greeting == f"OK {name}", (name, client.greeting)
    return client


def file_all(filings, connections, name="ann"):
    """Each has to be accepted, or get ERR try_again. Returns how many were."""

    def send_share(first):
        client, share, accepted = sign_in_once_free(name), filings[first::connections], 0
        for at in range(0, len(share), 200):
            batch = share[at : at + 200]
            client.send("\n".join(batch))
            replies = [client.read() for _ in batch]
            assert all(reply.startswith("OK ") or reply == "ERR try_again" for reply in replies)
            accepted += len(replies) - replies.count("ERR try_again")
        client.close()
        return accepted

    with ThreadPoolExecutor(connections) as pool:
        return sum(pool.map(send_share, range(connections)))
