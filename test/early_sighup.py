#!/usr/bin/env python3
"""Edits the staff file and sends SIGHUP while the server is starting.

The test runner sets PROGRAM and PORT.
"""
import contextlib
import os
import signal
import socket
import subprocess
import time

PORT = int(os.environ["PORT"])


def staff(*names):
    return "".join(f"{name} 0 the-secret-token-of-{name}\n" for name in names)


def hello(name):
    with socket.create_connection(("127.0.0.1", PORT), 10) as phone:
        phone.sendall(f"HELLO the-secret-token-of-{name}\n".encode())
        return phone.makefile().readline()


@contextlib.contextmanager
def starting_server():
    """Gives a server that's reading its staff from a pipe, which a new file has just replaced."""
    os.mkfifo("staff")
    arguments = ["--listen", f"127.0.0.1:{PORT}", "--staff", "staff"]
    server = subprocess.Popen([os.environ["PROGRAM"], *arguments], stdout=subprocess.PIPE)
    try:
        with open("staff", "w") as pipe:
            with open("edited", "w") as file:
                file.write(staff("ann", "ed"))
            os.rename("edited", "staff")
            pipe.write(staff("ann", "di"))
            yield server, pipe
    finally:
        server.kill()
        server.wait()
        os.remove("staff")


def expect_the_edit(server):
    assert server.stdout.readline().startswith(b"listening"), f"it ended with {server.wait()}"
    time.sleep(1)
    assert server.poll() is None, f"it ended with {server.wait()}"
    assert hello("ed") == "OK ed\n", "the edit was missed"
    assert hello("di").startswith("ERR not-signed-in "), "the edit was missed"


# One signal, at moments from before the staff have been read until after it has begun to listen.
for delay in [None, 0, 0.001, 0.003, 0.01, 0.03, 0.1]:
    with starting_server() as (server, pipe):
        if delay is not None:
            pipe.close()
            time.sleep(delay)
        server.send_signal(signal.SIGHUP)
        with contextlib.suppress(BrokenPipeError):
            pipe.close()
        expect_the_edit(server)

# Signals at every moment, from then until it has shut down.
with starting_server() as (server, pipe):
    pipe.close()
    began = time.monotonic()
    while time.monotonic() < began + 1:
        server.send_signal(signal.SIGHUP)
        time.sleep(0.0001)
    expect_the_edit(server)
    server.terminate()
    while server.poll() is None:
        server.send_signal(signal.SIGHUP)
        time.sleep(0.0001)
    assert server.returncode == 0, f"it ended with {server.returncode}"
