# Notes

## Open questions about the spec
There are none.

## Rules that must always hold
1. An accepted swap or cover never leaves a role without a holder, and nor does extending cover.
   Someone who has left the staff doesn't count as one.
2. Cover that would go round in a loop is refused, and so is an extension that would.
3. One call never rings the same person twice.
4. A shift change never cuts off a conversation.
5. A call goes to whoever holds the role right now, and never rings someone who's away with cover.
6. Nobody is handed a shift or cover that they didn't agree to, except by a coordinator.
7. A change to the rota that was confirmed is never lost, and a swap never half happens.
8. Nobody's conversation moves to a new connection without the other person being told.
9. `WHO` never names a holder who has left the staff without saying so.
10. A staff file that's refused changes nobody's rights and ends nobody's call.
11. A waiting call is never forgotten. While its caller is in no other call, it never stays waiting
    past its time, or for someone who's free or no longer holds the role.
12. Nobody jumps the line. While its caller is in no other call, a waiting call never loses its turn
    to a later waiting call or a new `WAIT`.
13. Having a call waiting never makes its caller unreachable, and never disturbs anyone's conversation.
14. Once an extension is confirmed, the stand-in covers without a break until the new end, unless the
    cover is cancelled.
15. Only a coordinator can extend cover, and doing so changes no shift and no other cover that's in
    force or to come.
16. `HANGUP call` never ends a call with another number.
17. A phone that's being sent something never stays dialed in after 90 seconds out of reach, and no
    phone is dropped just for being silent.
18. `TELL` never delivers words to a call with another number.
19. A reload never rings, or rings for, anyone whom it cuts off.
20. `EXTEND` gets `stand-in-left` if calls would end up with someone who has left the staff at any
    moment of the added time. The coordinator's remedy is to `REASSIGN` the shift.

## Other rules that a user would notice
### The rota
- A shift or a cover includes its start and not its end. Times are whole seconds.
- One person may hold several roles at once. Backups may form a ring, and a call goes round it once.
- Cover is for a person and not a role, and the stand-in has to agree, though not to an extension. It
  includes any roles that the person is covering or gets later.
- A person has one cover at a time. Covers are a loop only if they're all in force at one moment.
- An offer is checked when it's made and again when it's accepted. It lapses when its cover or either
  of its shifts ends, and is refused if either shift has changed or its maker has left the staff.
- Cover that's accepted late begins then, as `COVERS` shows. The limit of 100 covers is only checked
  at that point, so it's the stand-in who is refused.
- An offer is refused with `stand-in-left` if, at any moment of it, the calls that it hands over would
  end up with someone who has left the staff. That holds even if there are no such calls yet.
- `EXTEND` checks only the added time: for `overlap`, then `cover-loop`, then `stand-in-left`. It works
  for someone who has 100 covers or has left the staff. An open offer doesn't stand in its way, and
  is checked against the longer cover when it's accepted.
- An `EXTEND` that arrives before the cover ends is in time. If a slow disk saves it after that, calls
  go to the person who's away until it's confirmed.
- A shift that has begun can still be swapped. The rota keeps no history, so a shift or a cover
  that's over can't be changed or cancelled.
- A role can't be retired while it has shifts to come or is another's backup.
- Taking someone off the staff doesn't change the rota. Calls pass them by, and `GAPS` counts them
  as nobody. Cover by them stays in force, since the person who's away may be in surgery.
- `STAND-IN-LEFT` goes to the coordinators of the new staff file. It isn't kept for one who isn't
  dialed in. It comes again if the stand-in is put back and leaves again, but not if the cover is
  extended. If they leave while their `ACCEPT` is being saved, it comes along with `ACCEPTED`.
- Whoever dials in gets `STAND-IN-LEFT` for their own covers, even behind 64 KB of notices.
- When a token is removed or replaced, a phone that dialed in with it drops out at once, which ends
  its conversation or passes on its ring. A request that it had waiting isn't begun.
- Everyone whom one reload cuts off goes before any call moves on. Then the calls that were ringing
  them move, lowest number first, and then waiting calls.

### Gaps
- The coming shift is the next 24 hours, unless a coordinator gives exact times.
- Nobody knows who'll be dialed in later. So `GAPS` tells `unstaffed`, with nobody to ring even among
  the backups, from `offline`, whose people just aren't dialed in now.

### Calls
- A conversation is lines of text, relayed between its two people.
- A phone's notices wait for the reply to its own request. So if the disk stalls, or a report takes
  longer than a ring, a call climbs past it and says that they "didn't answer".
- A person is in one call at a time, and is busy while they call, are rung or talk. A `CALL` passes
  at once over anyone who's busy, isn't dialed in or is the caller. A `WAIT` stops at whoever's busy.
- A `WAIT` doesn't wait for someone that it has already rung. It does for someone who's only busy
  with 64 KB of notices, until they catch up, and they miss `QUEUED`. `WAITING` is never dropped.
- A `CALL` isn't in the line. Just after a shift change, it may reach the new holder first.
- Waiting calls don't move once the server has begun to shut down.
- Each time a call moves on, it starts again from the role that was called, and skips whoever it has
  rung. So it finds a new holder, or one who has become free.
- A call keeps the backups that it was placed with, even while it waits.
- If the other person hangs up first, your waiting call may begin to ring at once. A plain `HANGUP`
  that crossed with theirs then ends it, and one that names the conversation doesn't.
- A phone that's ringing when a shift changes or cover begins rings on, and can be answered. The
  reason that the caller is given is the one from when it began to ring.
- If a stand-in doesn't answer, the call climbs. It doesn't go back to the person who's away.
- A person has one connection. A new one takes over from the old, along with any call. A phone
  command that was still waiting on the old one is refused with `replaced`.
- `REDIALED` comes even to someone with 64 KB of notices waiting. One that's still waiting to be
  sent stands for later ones in that call. One that's lost with a dead connection stays lost.
- Calls aren't saved, so a restart ends them. Nothing that's said is stored or logged.

### The staff file
- A token may be given as `sha256:` and its hash in hex. Its length can't be checked then, so one of
  under 16 bytes loads, but can't be used to dial in.
- The message about a faulty line quotes none of it, since a token may be in the wrong column.

### Limits
- There can be 1,000 roles with 1,200 shifts each to come, and 100 covers and 100 open offers for
  each person. `GAPS` is refused if it would have over 500,000 lines and names.
- A name is up to 40 of a-z, 0-9, `-`, `.` and `_`, and begins with a letter.
- A line is up to 2,048 bytes, and has a minute to arrive. One that's too long has another minute
  for each 2 KB.
- A new connection has 30 seconds to say `HELLO`, and then may be silent for as long as it likes.
- A phone's time out of reach counts from the first reply or notice that it missed, however long it had
  been out of range by then. Lines that still arrive from it make no difference.
- Someone with 64 KB of notices waiting counts as busy, can't be sent words and misses notices about
  offers and cover. Someone who reads nothing for a minute while the server is sending is dropped.
