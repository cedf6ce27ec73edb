#!/usr/bin/env python3
"""Runs the built server with real sockets, at the size of a large hospital.

There are as many roles as are allowed, all in one ring of backups, and each has a holder and a
caller dialed in. SHIFTS is the number of shifts for each role, which slow/year.sh raises to the most
that's allowed. The test runner sets PROGRAM and PORT.
"""
import asyncio
import contextlib
import os
import resource
import signal
import time

from harness import Phone, Server, check, write_staff

ROLES = 1000
LAST = ROLES - 1
SHIFTS = int(os.environ.get("SHIFTS", 3))
PORT = int(os.environ["PORT"])
START = int(time.time()) - 60
DOCTORS = [f"doctor{i}" for i in range(ROLES)]
NURSES = [f"nurse{i}" for i in range(ROLES)]
COORDINATORS = [f"cora{i}" for i in range(100)]


def shift_change(n):
    return time.strftime("%Y-%m-%dT%H:%M:%SZ", time.gmtime(START + n * 8 * 3600))


def start_server(ring):
    server = servers.enter_context(Server(os.environ["PROGRAM"], PORT, "--ring", ring))
    server.wait_until_listening()
    return server


async def dial_in(name):
    # A reason can name a thousand roles, and a report on a year takes minutes.
    return await Phone.dial_in(PORT, name, patience=300, buffer_size=1 << 20)


async def dial_in_all(names):
    return [await dial_in(name) for name in names]


async def plan_rota():
    # Changes from several connections share a sync.
    planners = await dial_in_all(COORDINATORS)

    async def plan(requests_for):
        async def share(first, phone):
            for role in range(first, ROLES, len(planners)):
                for request in requests_for(role):
                    check(await phone.send(request), "OK")
        await asyncio.gather(*(share(i, phone) for i, phone in enumerate(planners)))

    await plan(lambda i: [f"ROLE role{i}"])
    await plan(lambda i: [f"ROLE role{i} role{(i + 1) % ROLES}"] + [
        f"SHIFT role{i} {DOCTORS[(i + n) % ROLES]} {shift_change(n)} {shift_change(n + 1)}"
        for n in range(SHIFTS)])
    check((await planners[0].send("ROLE one-more")).split()[1], "too-many")


async def converse(i, nurse, doctor):
    call = (await nurse.send(f"CALL role{i}"))[3:]
    why = f"role{i}: doctor{i} is on the schedule"
    check(await doctor.hear("RING"), f"{call} nurse{i} {why}")
    check(await doctor.send(f"ANSWER {call}"), "OK")
    check(await nurse.hear("CONNECTED"), f"{call} doctor{i} {why}")
    words = "x" * (2048 - len("SAY "))
    check(await nurse.send(f"SAY {words}"), "OK")
    check(await doctor.hear("SAID"), f"{call} nurse{i} {words}")
    words = "y" * (2048 - len(f"TELL {call} "))
    check(await doctor.send(f"TELL {call} {words}"), "OK")
    check(await nurse.hear("SAID"), f"{call} doctor{i} {words}")
    check(await doctor.send("HANGUP"), "OK")
    check(await nurse.hear("ENDED"), f"{call} hung-up")


async def climb_the_whole_ring(nurse, doctors):
    call = (await nurse.send("CALL role0"))[3:]
    for doctor in doctors:
        await doctor.hear("RING")
        check(await doctor.send(f"DECLINE {call}"), "OK")
    check((await nurse.hear("UNANSWERED")).count("declined"), ROLES)


async def cut_off_every_ringing_phone(server, nurses, doctors):
    for i, nurse in enumerate(nurses):
        await nurse.send(f"CALL role{i}")
        await nurse.hear("RINGING")
    write_staff(NURSES + COORDINATORS)
    server.send_signal(signal.SIGHUP)
    for nurse, doctor in zip(nurses, doctors):
        notice = await nurse.notice()
        check((notice.split()[1], notice.count("has left the staff")), ("UNANSWERED", LAST))
        doctor.writer.close()
    write_staff(DOCTORS + NURSES + COORDINATORS)
    server.send_signal(signal.SIGHUP)
    while (await nurses[0].send("WHO role0")).endswith("has left the staff"):
        await asyncio.sleep(0.05)


async def chain_every_cover(doctors):
    for i in range(ROLES - 1):
        offer = (await doctors[i].send(f"COVER doctor{i + 1} now +1h"))[3:]
        check(await doctors[i + 1].send(f"ACCEPT {offer}"), "OK")
    check((await doctors[-1].send("COVER doctor0 now +1h")).split()[1], "cover-loop")


async def extend_every_cover(coordinator, doctors):
    """The last goes first, so that each extension is checked along the whole chain beyond it."""
    until = shift_change(0.5)
    for i in reversed(range(ROLES - 1)):
        check(await coordinator.send(f"EXTEND doctor{i} now {until}"), "OK")
    check((await doctors[0].hear("EXTENDED")).split()[-1], until)


async def lose_every_stand_in(server, coordinator, nurse):
    """The notices come to over 64 KB, and a coordinator who keeps reading misses none."""
    write_staff(NURSES + COORDINATORS)
    server.send_signal(signal.SIGHUP)
    lost = [(await coordinator.hear("STAND-IN-LEFT")).split()[:2] for _ in range(ROLES - 1)]
    check(sorted(lost), sorted([away, by] for away, by in zip(DOCTORS, DOCTORS[1:])))
    assert (await nurse.send("WHO role0")).endswith(f", but {DOCTORS[-1]} has left the staff")
    await nurse.send("CALL role0")
    check((await nurse.hear("UNANSWERED")).count("has left the staff"), ROLES)


async def report_without_holding_up(coordinator, nurse, request):
    """Returns the report's first line, and checks that others are served while it's made."""
    report = asyncio.ensure_future(coordinator.send(request))
    while not report.done():
        asked = time.monotonic()
        assert (await nurse.send("WHO role0")).startswith("OK ")
        assert time.monotonic() - asked < 5, "the report held up other requests"
        await asyncio.sleep(0.05)
    return report.result()


async def timed(name, work):
    began = time.monotonic()
    result = await work
    print(f"{name}: {time.monotonic() - began:.1f}s", flush=True)
    return result


async def while_calls_ring(name, desk, work):
    """Checks that, all through the work, an ordinary call to the last role rings within a second.

    That role is taken out of the ring meanwhile, and is given to the second of the desk's phones.
    """
    caller, callee = desk
    for request in [f"ROLE role{LAST - 1} role0", f"REASSIGN role{LAST} now cora2"]:
        check(await caller.send(request), "OK")
    working = asyncio.ensure_future(timed(name, work))
    slowest = 0
    while not working.done():
        began = time.monotonic()
        await caller.send(f"CALL role{LAST}")
        await callee.hear("RING")
        check(await caller.send("HANGUP"), "OK")
        slowest = max(slowest, time.monotonic() - began)
    working.result()
    print(f"  the slowest call meanwhile: {slowest:.2f}s", flush=True)
    assert slowest < 1, "waiting calls held up an ordinary one"
    for request in [f"ROLE role{LAST - 1} role{LAST}", f"REASSIGN role{LAST} now doctor{LAST}"]:
        check(await caller.send(request), "OK")


async def wait_all(nurses, role_for):
    """The nurses place routine calls, 100 at a time. Returns their numbers and phones, in order."""
    async def wait(i, nurse):
        call = int((await nurse.send(f"WAIT role{role_for(i)}"))[3:])
        await nurse.hear("WAITING")
        return call, nurse

    line = []
    for first in range(0, ROLES, 100):
        line += await asyncio.gather(*map(wait, range(first, first + 100), nurses[first:]))
    return sorted(line)


async def wait_for_one_doctor(nurses, doctors):
    await doctors[1].send("CALL role0")
    await doctors[0].hear("RING")
    line = await wait_all(nurses, lambda i: 0)
    queue = await doctors[1].listing("QUEUE role0")
    check([int(entry.split()[0]) for entry in queue], [call for call, _ in line])
    await doctors[1].send("HANGUP")
    for call, nurse in line:
        check((await doctors[0].hear("RING")).split()[0], str(call))
        check(await nurse.send("HANGUP"), "OK")


async def wait_for_every_doctor(nurses, doctors):
    async def hang_up_once_ringing(nurse):
        await nurse.hear("RINGING")
        check(await nurse.send("HANGUP"), "OK")

    for i in range(0, ROLES, 2):
        await doctors[i + 1].send(f"CALL role{i}")
    await wait_all(nurses, lambda i: i % LAST)
    await asyncio.gather(*(doctor.send("HANGUP") for doctor in doctors[1::2]))
    await asyncio.gather(*map(hang_up_once_ringing, nurses))


async def wait_for_a_doctor_who_drops_out(nurses, doctor, caller):
    """The doctor is the only one that any role leads to, so every call then climbs the whole ring."""
    await caller.send("CALL role0")
    await wait_all(nurses, lambda i: i % LAST)
    doctor.writer.close()
    for nurse in nurses:
        check((await nurse.hear("UNANSWERED")).count("isn't dialed in"), LAST)


async def main():
    server = start_server("10m")
    await timed("planning", plan_rota())
    doctors, nurses = await dial_in_all(DOCTORS), await dial_in_all(NURSES)
    cora = await dial_in("cora0")
    check(len(await cora.listing("SHIFTS role0")), SHIFTS)
    everything = f"GAPS now {shift_change(SHIFTS + 1)}"
    check(await timed("gaps", report_without_holding_up(cora, nurses[0], everything)), f"OK {ROLES}")
    for _ in range(ROLES):
        assert (await cora.reply()).endswith(" unstaffed")
    await timed("everyone calls at once", asyncio.gather(*map(converse, range(ROLES), nurses, doctors)))
    await timed("the longest climb", climb_the_whole_ring(nurses[0], doctors))
    await timed("the largest reload", cut_off_every_ringing_phone(server, nurses, doctors))
    doctors = await dial_in_all(DOCTORS)

    desk = await dial_in_all(["cora1", "cora2"])
    await while_calls_ring("the longest line", desk, wait_for_one_doctor(nurses, doctors))
    await while_calls_ring("a line for each role", desk, wait_for_every_doctor(nurses, doctors))
    for doctor in doctors[1:]:
        doctor.writer.write_eof()
        await doctor.reader.read()
        doctor.writer.close()
    await while_calls_ring(
        "waiting far up the ring", desk, wait_for_a_doctor_who_drops_out(nurses, doctors[0], cora))
    doctors = await dial_in_all(DOCTORS)
    await timed("the longest chain of cover", chain_every_cover(doctors))
    await timed("extending all of it", extend_every_cover(cora, doctors))
    await while_calls_ring(
        "waiting at its end", desk, wait_for_a_doctor_who_drops_out(nurses, doctors[-1], cora))

    # What was confirmed survives a kill. Every role now leads to the last doctor, who's rung once.
    server.kill()
    server.wait()
    for phone in doctors + nurses:
        phone.writer.close()
    server = start_server("1s")
    nurse, doctor, cora = await dial_in_all([NURSES[0], DOCTORS[-1], "cora0"])
    check(await timed("the longest call", nurse.send("CALL role0")), "OK 1")
    check((await doctor.hear("RING")).count("covering for"), ROLES - 1)
    check(await timed("its time-out", doctor.notice()), "* ENDED 1 no-answer")
    check((await nurse.hear("UNANSWERED")).count("didn't answer"), ROLES)

    doctor.writer.close()
    report = await timed("the worst gaps", report_without_holding_up(cora, nurse, everything))
    check(report.split()[1], "too-long")
    await timed("every stand-in leaves", lose_every_stand_in(server, cora, nurse))

    server.send_signal(signal.SIGTERM)
    check(await nurse.hear("BYE"), "shutdown")
    check(server.wait(10), 0)


_, most_files = resource.getrlimit(resource.RLIMIT_NOFILE)
resource.setrlimit(resource.RLIMIT_NOFILE, (min(most_files, 16384), most_files))
write_staff(DOCTORS + NURSES + COORDINATORS)

with contextlib.ExitStack() as servers:
    asyncio.run(main())
