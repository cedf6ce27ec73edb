#!/usr/bin/env python3
"""Edits the staff file and sends SIGHUP while the server is starting.

The test runner sets PROGRAM and PORT.
"""
import asyncio
import contextlib
import os
import signal
import time

from harness import Phone, Server, staff_file, write_staff

PORT = int(os.environ["PORT"])


async def hello(name):
    phone = await Phone.connect(PORT)
    with contextlib.closing(phone.writer):
        return await phone.hello(name)


@contextlib.contextmanager
def starting_server():
    """Gives a server that's reading its staff from a pipe, which a new file has just replaced."""
    os.mkfifo("staff")
    with Server(os.environ["PROGRAM"], PORT) as server, open("staff", "w") as pipe:
        write_staff(["ann", "ed"], "edited")
        os.rename("edited", "staff")
        pipe.write(staff_file(["ann", "di"]))
        yield server, pipe
    os.remove("staff")


def expect_the_edit(server):
    server.wait_until_listening()
    time.sleep(1)
    assert server.poll() is None, f"it ended with {server.wait()}"
    assert asyncio.run(hello("ed")) == "OK ed", "the edit was missed"
    assert asyncio.run(hello("di")).startswith("ERR not-signed-in "), "the edit was missed"


# One signal, at moments from before the staff have been read until after it has begun to listen.
for delay in [None, 0, 0.001, 0.003, 0.01, 0.03, 0.1]:
    with starting_server() as (server, pipe):
        if delay is not None:
            pipe.close()
            time.sleep(delay)
        server.send_signal(signal.SIGHUP)
        with contextlib.suppress(BrokenPipeError):
            pipe.close()
        expect_the_edit(server)

# Signals at every moment, from then until it has shut down.
with starting_server() as (server, pipe):
    pipe.close()
    began = time.monotonic()
    while time.monotonic() < began + 1:
        server.send_signal(signal.SIGHUP)
        time.sleep(0.0001)
    expect_the_edit(server)
    server.terminate()
    while server.poll() is None:
        server.send_signal(signal.SIGHUP)
        time.sleep(0.0001)
    assert server.returncode == 0, f"it ended with {server.returncode}"
