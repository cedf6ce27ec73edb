#!/usr/bin/env python3
"""Takes phones out of range of the built server, on Linux. It needs strace, and four minutes.

A phone is out of range while its socket has a filter that drops every packet. Each case has a
server of its own, and they all run at once. Usage: slow/out_of_range.py PROGRAM
"""
import asyncio
import contextlib
import ctypes
import os
import socket
import struct
import subprocess
import sys
import tempfile
import time

sys.path.append(os.path.join(os.path.dirname(os.path.realpath(__file__)), "..", "test"))
from harness import Phone, Server, check, write_staff

PROGRAM = os.path.realpath(sys.argv[1])
STAFF = ["cora", "nina", "nora", "ann", "cy", "di"]
SO_ATTACH_FILTER, SO_DETACH_FILTER = 26, 27
DROP_EVERYTHING = ctypes.create_string_buffer(struct.pack("HBBI", 0x06, 0, 0, 0))  # ret 0


def set_option(phone, option, value):
    phone.writer.get_extra_info("socket").setsockopt(socket.SOL_SOCKET, option, value)


async def go_out_of_range(phone):
    await asyncio.sleep(0.5)  # so that it has acknowledged all that it has had
    set_option(phone, SO_ATTACH_FILTER, struct.pack("HP", 1, ctypes.addressof(DROP_EVERYTHING)))


def come_back(phone):
    set_option(phone, SO_DETACH_FILTER, 0)


@contextlib.asynccontextmanager
async def hospital(*names, stalls_disk=False):
    """Gives these people's phones. Ann is on ward7, and Cy on its backup."""
    with contextlib.ExitStack() as stack:
        folder = stack.enter_context(tempfile.TemporaryDirectory())
        write_staff(STAFF, f"{folder}/staff")
        server = stack.enter_context(Server(PROGRAM, 0, cwd=folder, stderr=subprocess.DEVNULL))
        port = server.wait_until_listening()
        phones = {name: await Phone.dial_in(port, name) for name in dict.fromkeys(["cora", *names])}
        for request in ["ROLE reg", "ROLE ward7 reg", "SHIFT ward7 ann now +8h", "SHIFT reg cy now +8h"]:
            check(await phones["cora"].ask(request), "OK")
        if stalls_disk:
            tracer = await asyncio.create_subprocess_exec(
                "strace", "-f", "-p", str(server.pid), "-o", "/dev/null",
                "-e", "inject=fdatasync:delay_enter=50s", stderr=asyncio.subprocess.PIPE)
            stack.callback(tracer.kill)
            assert b"attached" in await tracer.stderr.readline(), "strace couldn't stall the disk"
        yield [phones[name] for name in names]


async def connect(nina, ann):
    check(await nina.ask("CALL ward7"), "OK 1")
    check(await ann.notice(), "* RING 1 nina ward7: ann is on the schedule")
    check(await ann.ask("ANSWER 1"), "OK")
    check(await nina.notice(), "* RINGING 1 ann ward7")
    check(await nina.notice(), "* CONNECTED 1 ann ward7: ann is on the schedule")


async def repeat(phone, request, interval):
    while True:
        await phone.ask(request)
        await asyncio.sleep(interval)


async def expect_drop(other, began, earliest=60, latest=90):
    check(await other.notice(began + latest - time.monotonic()), "* ENDED 1 dropped")
    took = time.monotonic() - began
    assert took >= earliest, f"it was dropped after only {took:.0f}s"
    return f"dropped after {took:.0f}s"


async def a_conversation_ends_and_a_waiting_call_moves_on():
    async with hospital("nina", "nora", "ann", "cy") as (nina, nora, ann, cy):
        await connect(nina, ann)
        await go_out_of_range(ann)
        began = time.monotonic()
        talking = asyncio.ensure_future(repeat(nina, "SAY give 5 mg", 10))
        try:
            check(await nora.ask("WAIT ward7"), "OK 2")
            check(await nora.notice(), "* WAITING 2 ann ward7")
            outcome = await expect_drop(nina, began)
        finally:
            talking.cancel()
        check(await cy.notice(1), "* RING 2 nora ward7: ann isn't dialed in; reg: cy is on the schedule")
        return outcome


async def gaps_shows_a_ward_whose_phone_missed_a_ring():
    async with hospital("cora", "nina", "ann") as (cora, nina, ann):
        await go_out_of_range(ann)
        later = asyncio.ensure_future(asyncio.sleep(90))
        check(await nina.ask("CALL ward7"), "OK 1")
        check(await nina.notice(), "* RINGING 1 ann ward7")
        check(await nina.notice(25), "* UNANSWERED 1 ward7: ann didn't answer; reg: cy isn't dialed in")
        await later
        gaps = [gap.split() for gap in await cora.listing("GAPS now +1h")]
        check(len(gaps), 2)
        check([gap[3:] for gap in gaps if gap[0] == "ward7"], [["offline", "ann", "cy"]])


async def a_phone_that_comes_back_stays(after):
    async with hospital("nina", "ann") as (nina, ann):
        await connect(nina, ann)
        await go_out_of_range(ann)
        check(await nina.ask("SAY give 5 mg"), "OK")
        await asyncio.sleep(after)
        come_back(ann)
        check(await ann.notice(40), "* SAID 1 nina give 5 mg")
        check(await nina.notice(120), None)
        check(await ann.ask("SAY done"), "OK")
        check(await nina.notice(), "* SAID 1 ann done")


async def a_phone_is_dropped_whatever_it_is_sent(speaker, words, interval, delay):
    """One line is missed first. Ann's own lines still get through, though their replies don't."""
    async def talk(phone):
        await asyncio.sleep(delay)
        while True:
            phone.write(f"SAY {'x' * words}" if words else "ROLES")
            await asyncio.sleep(interval)

    async with hospital("nina", "ann") as (nina, ann):
        await connect(nina, ann)
        await go_out_of_range(ann)
        began = time.monotonic()
        if speaker == "nina":
            check(await nina.ask("SAY give 5 mg"), "OK")
        else:
            ann.write("ROLES")
        talking = asyncio.ensure_future(talk(nina if speaker == "nina" else ann))
        try:
            return await expect_drop(nina, began)
        finally:
            talking.cancel()


async def a_phone_is_dropped_while_its_own_request_is_stuck():
    async with hospital("nina", "ann", stalls_disk=True) as (nina, ann):
        await connect(nina, ann)
        await go_out_of_range(ann)
        began = time.monotonic()
        check(await nina.ask("SAY give 5 mg"), "OK")
        await asyncio.sleep(62)  # The store gives up on a sync after a minute.
        ann.write("COVER cy now +1h")
        return await expect_drop(nina, began)


async def each_outage_has_a_minute_of_its_own(length):
    async with hospital("nina", "ann") as (nina, ann):
        await connect(nina, ann)
        for _ in range(2):
            await go_out_of_range(ann)
            check(await nina.ask("SAY give 5 mg"), "OK")
            await asyncio.sleep(length)
            come_back(ann)
            check(await ann.notice(40), "* SAID 1 nina give 5 mg")
        await go_out_of_range(ann)
        began = time.monotonic()
        check(await nina.ask("SAY give 5 mg"), "OK")
        return await expect_drop(nina, began)


async def a_silent_phone_stays_through_an_outage_at(start):
    """The system's keepalive probes begin after 100 seconds of silence."""
    async with hospital("nina", "ann") as (nina, ann):
        await connect(nina, ann)
        check(await nina.notice(start), None)
        await go_out_of_range(ann)
        check(await nina.notice(58), None)
        come_back(ann)
        check(await nina.notice(170 - start), None)
        check(await nina.ask("SAY still there?"), "OK")
        check(await ann.notice(), "* SAID 1 nina still there?")


async def a_phone_that_is_sent_nothing_still_goes():
    async with hospital("nina", "ann") as (nina, ann):
        await connect(nina, ann)
        await go_out_of_range(ann)
        return await expect_drop(nina, time.monotonic(), latest=200)


async def a_phone_that_is_always_behind_stays():
    async with hospital("nina", "ann") as (nina, ann):
        await connect(nina, ann)
        talking = asyncio.ensure_future(repeat(nina, f"SAY {'x' * 2000}", 0.02))
        try:
            for _ in range(150):
                await ann.reader.readexactly(20_000)
                check(await nina.notice(1), None)
        finally:
            talking.cancel()


CASES = [
    (a_conversation_ends_and_a_waiting_call_moves_on,),
    (gaps_shows_a_ward_whose_phone_missed_a_ring,),
    *((a_phone_that_comes_back_stays, after) for after in [3, 20, 35, 50, 55, 59]),
    *((a_phone_is_dropped_whatever_it_is_sent, "nina", words, interval, delay)
      for words in [1, 2000] for interval in [0.01, 1, 1000] for delay in [0, 55]),
    *((a_phone_is_dropped_whatever_it_is_sent, "ann", 0, interval, 1) for interval in [5, 1000]),
    (a_phone_is_dropped_while_its_own_request_is_stuck,),
    *((each_outage_has_a_minute_of_its_own, length) for length in [24, 57]),
    *((a_silent_phone_stays_through_an_outage_at, start) for start in [45, 70, 98]),
    (a_phone_that_is_sent_nothing_still_goes,),
    (a_phone_that_is_always_behind_stays,),
]


async def passes(case, *arguments):
    name = " ".join([case.__name__.replace("_", " "), *map(str, arguments)])
    try:
        print(f"ok: {name}: {await case(*arguments) or 'as expected'}", flush=True)
        return True
    except (AssertionError, asyncio.TimeoutError) as failure:
        print(f"FAILED: {name}: {failure!r}", flush=True)
        return False


async def main():
    return all(await asyncio.gather(*(passes(*case) for case in CASES)))


sys.exit(0 if asyncio.run(main()) else 1)
