# Notes

## Rules that must always hold
1. An accepted swap or cover never leaves a role without a holder, and nor does extending cover.
   Someone who has left the staff doesn't count as one. So an offer or an `EXTEND` gets `stand-in-left`
   if calls would end up with such a person at any moment of the time that it hands over.
2. Cover that would go round in a loop is refused, and so is an extension that would.
3. One call never rings the same person twice.
4. No conversation is ever disturbed by a shift change or by a waiting call.
5. A call goes to whoever holds the role right now, and never rings someone who's away with cover.
6. Nobody is handed a shift or cover that they didn't agree to, except by a coordinator. Only a
   coordinator can extend cover, which changes no shift and no other cover that's in force or to come.
7. A change to the rota that was confirmed is never lost, and a swap never half happens. So once an
   extension is confirmed, the stand-in covers without a break until the new end, unless it's cancelled.
8. Nobody's conversation moves to a new connection without the other person being told.
9. `WHO` never names a holder who has left the staff without saying so.
10. A staff file that's refused changes nobody's rights and ends nobody's call.
11. A waiting call is never forgotten, and never makes its caller unreachable. While its caller is in
    no other call, it never stays waiting past its time, or for someone who's free or no longer holds
    the role.
12. Nobody jumps the line. While its caller is in no other call, a waiting call never loses its turn
    to a later waiting call or a new `WAIT`. But a call whose ring has just ended moves first, even if
    it was placed later.
13. `HANGUP call` and `TELL` never act on a call with another number.
14. A phone that's being sent something never stays dialed in after 90 seconds out of reach, and no
    phone is dropped just for being silent.
15. A reload never rings, or rings for, anyone whom it cuts off.

## Other rules that a user would notice
### The rota
- A shift or a cover includes its start and not its end. Times are whole seconds.
- One person may hold several roles at once. Backups may form a ring, and a call goes round it once.
- Cover includes any roles that the person is covering or gets later.
- A person has one cover at a time. Covers are a loop only if they're all in force at one moment.
- An offer is checked when it's made and again when it's accepted. It lapses when its cover or either
  of its shifts ends, and is refused if either shift has changed or its maker has left the staff.
- Cover that's accepted late begins then, as `COVERS` shows. The limit of 100 covers is only checked
  at that point, so it's the stand-in who is refused, and the offer stays open.
- An offer can get `stand-in-left` even if its maker has no calls to hand over yet.
- `EXTEND` checks only the added time: for `overlap`, then `cover-loop`, then `stand-in-left`. It works
  for someone who has 100 covers or has left the staff. An open offer doesn't stand in its way.
- An `EXTEND` that arrives before the cover ends is in time. If a slow disk saves it after that, calls
  go to the person who's away until it's confirmed.
- A shift that has begun can still be swapped. The rota keeps no history, so a shift or a cover
  that's over can't be changed or cancelled.
- A role can't be retired while it has shifts to come or is another's backup.

### Calls
- A phone's notices wait for the reply to its own request. So if the disk stalls, or a report takes
  longer than a ring, a call climbs past it and says that they "didn't answer".
- Each time a call moves on, it starts again from the role that was called, and skips whoever it has
  rung. So it finds a new holder, or one who has become free.
- A call keeps the backups that it was placed with, even while it waits.
- A phone that's ringing when a shift changes or cover begins rings on, and can be answered. The
  reason that the caller is given is the one from when it began to ring.
- A `CALL` isn't in the line. Just after a shift change, it may reach the new holder first.
- If the other person hangs up first, your waiting call may begin to ring at once. A plain `HANGUP`
  that crossed with theirs then ends it.
- A phone command that was still held up on a connection which has been taken over gets `replaced`.
- A `REDIALED` that's still unsent stands for later ones in that call.
- Calls aren't saved, so a restart ends them. Waiting calls don't move once the server has begun to
  shut down. Nothing that's said is stored or logged.

### The staff
- A token may be given as `sha256:` and its hash in hex. Its length can't be checked then, so one of
  under 16 bytes loads, but can't be used to dial in.
- The message about a faulty line quotes none of it, since a token may be in the wrong column.
- When a token is removed or replaced, a phone that dialed in with it drops out at once, which ends
  its conversation or passes on its ring. A request that it had waiting isn't begun.
- Everyone whom one reload cuts off goes before any call moves on. Then the calls that were ringing
  them move, lowest number first, and then waiting calls.
- `GAPS` counts someone who has left the staff as nobody.
- `STAND-IN-LEFT` goes to the coordinators of the new staff file. It comes again if the stand-in is
  put back and leaves again, but not if the cover is extended. If they leave while their `ACCEPT` is
  being saved, it comes along with `ACCEPTED`.

### Limits
- There can be 1,000 roles with 1,200 shifts each to come, and 100 covers and 100 open offers for
  each person. `GAPS` is refused if it would have over 500,000 lines and names.
- A name is up to 40 of a-z, 0-9, `-`, `.` and `_`, and begins with a letter.
- A line is up to 2,048 bytes, and has a minute to arrive. One that's too long has another minute
  for each 2 KB, unless it's a connection's first, which ends the connection.
- A new connection has 30 seconds to say `HELLO`, and then may be silent for as long as it likes.
- Lines that still arrive from a phone that's out of reach don't keep it dialed in.
- Someone with 64 KB of notices unsent can't be sent words, and misses `QUEUED` and notices about
  offers and cover. They still get the rest, and `STAND-IN-LEFT` when they dial in.
- Someone who reads nothing for a minute while the server is sending is dropped.
