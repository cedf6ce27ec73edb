# Call the Job

A hospital switchboard. Staff dial in over TCP and call a role, such as the doctor for ward 7. The
server works out who holds it from the schedule, swaps and cover, rings them, climbs to the backup if
they don't answer, and tells the caller who answered and why. A routine call can wait for someone
who's busy. Conversations are lines of text.

## Run it
The staff file has a line for each person: a name, 1 for a coordinator or else 0, and a token of at
least 16 random characters. After you edit it, send the server SIGHUP. If it's still starting, the edit
takes effect within a second of "listening". But SIGHUP does end it in the instant after launch, before
it has begun to read the staff file. So a script that has only just launched it should wait for that line.

A file is refused if it has one name on two lines, a name that the protocol doesn't allow, a token
written out with fewer than 16 characters, or a line that isn't UTF-8, even a comment. At the start the
server then exits with 2, and at a reload it keeps the staff as they were. Either way it logs the first
faulty line's number and what's wrong.

    stet build
    printf '%s\n' 'cora 1 example-token-for-cora' 'nina 0 example-token-for-nina' \
      'ann 0 example-token-for-ann' 'bo 0 example-token-for-bo' > tmp/staff
    tmp/main --listen 127.0.0.1:7000 --staff tmp/staff

`--ring 20s` sets how long each person is rung, `--wait 10m` how long after it's placed a routine
call may still wait (1s to 1h), and `--data data` is the folder that the rota is saved in.
The server doesn't encrypt, so put a TLS proxy in front of it on a real network.

Connect once for each person, as with `nc 127.0.0.1 7000`. Here `>` is what they type, and `<` is
what they see.

    cora> HELLO example-token-for-cora
    cora< OK cora
    cora> ROLE registrar
    cora< OK
    cora> ROLE ward7 registrar
    cora< OK
    cora> SHIFT ward7 ann now +12h
    cora< OK
    cora> SHIFT registrar bo now +12h
    cora< OK
    bo>   HELLO example-token-for-bo
    bo<   OK bo
    nina> HELLO example-token-for-nina
    nina< OK nina
    nina> CALL ward7
    nina< OK 1
    nina< * RINGING 1 bo registrar
    bo<   * RING 1 nina ward7: ann isn't dialed in; registrar: bo is on the schedule
    bo>   ANSWER 1
    bo<   OK
    nina< * CONNECTED 1 bo ward7: ann isn't dialed in; registrar: bo is on the schedule
    nina> TELL 1 Bed 4 has a fever
    nina< OK
    bo<   * SAID 1 nina Bed 4 has a fever

## The protocol
A request is a line of UTF-8, and the first is `HELLO token`. Each gets one reply: `OK …`, or
`ERR code explanation`. A list is `OK n` and then n lines. After `ERR maybe-saved` or no reply, a
change to the rota may or may not have been made, and on a slow disk may still be on its way.

A time is `now`, a time from now such as `+90m`, or one such as `2027-01-08T20:00:00+01:00`. Replies
use UTC. A shift or a cover is named by any time within it.

| Anyone can send | To |
|-|-|
| `CALL role` | Start a call. The reply has its number |
| `WAIT role` | Start a routine call, which waits for a busy holder where `CALL` would climb past them |
| `CANCEL call` | Give up your own waiting call. Nobody is told |
| `QUEUE role` | List the calls that are waiting for a role, lowest number first, as `call caller time-placed` |
| `ANSWER call`, `DECLINE call` | Take a call that's ringing, or pass it on at once |
| `TELL call words` | Talk, only if that's the conversation you're in. Otherwise it gets `ERR no-call` |
| `SAY words`, `HANGUP` | Talk in whichever conversation you're in, and end or give up a call that isn't waiting |
| `HANGUP call` | Hang up only if that's the call you're in. Otherwise it gets `ERR no-call` |
| `COVER person from until` | Ask them to take all your calls. The reply has the offer's number |
| `SWAP my-role time their-role time` | Offer a shift of yours for someone else's |
| `ACCEPT offer`, `REJECT offer` | Answer an offer. `REJECT` also withdraws your own |
| `UNCOVER person time` | Cancel your own cover. A coordinator can cancel anyone's |
| `WHO role [time]` | Ask who holds a role, and why |
| `ROLES`, `SHIFTS role`, `COVERS person`, `OFFERS`, `HELP` | List things |

| A coordinator can send | To |
|-|-|
| `ROLE role [backup]`, `RETIRE role` | Add a role or replace its backup role, and remove a role |
| `SHIFT role person from until` | Add a shift |
| `REASSIGN role time person`, `UNSHIFT role time` | Put someone else on a shift, or remove it |
| `EXTEND person time until` | Move the end of that person's cover later, at once and with no offer |
| `GAPS [from until]` | List when each role will have nobody reachable, by default in the next 24 hours |

A line of `GAPS` is `role from until unstaffed` if neither the role nor its backups have anyone, or
`role from until offline people…` if they do, but none of those people is dialed in now.

`EXTEND` works on a cover that's in force or to come, which keeps its stand-in and its start. It gets
`bad-time` unless the new end is later, and `overlap` if it runs into the person's next cover. Like an
offer, it gets `cover-loop` or `stand-in-left` if calls in the added time would go round in a loop or
end up with someone who has left the staff. After `stand-in-left`, `REASSIGN` the shift, or its calls go
back to the person who's away once the cover ends.

Taking someone off the staff leaves their shifts and cover in force. While they're off it, `COVERS`
ends the line of each cover by them with `left`, `WHO` adds `, but bo has left the staff` if they're
the holder, and a call that passes them gives the reason `bo has left the staff`.

A line that begins with `*` is a notice, and can come before or after any reply.

| For | Notices |
|-|-|
| The caller | `RINGING call person role`, then `CONNECTED call person why` or `UNANSWERED call why` |
| Whoever is rung | `RING call caller why` |
| A routine call's caller | `WAITING call person role`, when it begins to wait and whenever that person or role changes |
| Whoever it waits for | `QUEUED call caller role`, at the same times |
| Either end of a call | `SAID call person words`, and `ENDED call` with `hung-up`, `dropped` or `no-answer` |
| A new connection that took over a call | `RESUMED call state person why`, where the state is `calling`, `rung-by` or `talking` |
| The other person, if that call had been answered | `REDIALED call person` |
| A new connection that took over a waiting call | Its last `WAITING`, after any `RESUMED` |
| An offer's people | `OFFER`, `ACCEPTED` or `REJECTED`, and the offer's line as in `OFFERS` |
| A cover's people | `UNCOVERED person stand-in from until`, and `EXTENDED` with the same words and the new end. Whoever asked gets just the reply |
| The person covered and every coordinator | `STAND-IN-LEFT person stand-in from until`, for each cover that isn't over when a reload takes its stand-in off the staff |
| Whoever dials in | `STAND-IN-LEFT`, after any notices about calls, for each of their own covers that `COVERS` marks `left` |
| A connection that's ending | `BYE` with `replaced`, `revoked`, `shutdown`, `full`, `idle` or `too-long` |

**`SAY` goes to whoever you're talking to when it arrives.** If one call ends and another begins while
you type, that's someone else. So use `TELL`.

**`OK` to `TELL` or `SAY` is no receipt.** The server can't know what was read, so the last words before
`REDIALED` or `ENDED` may have been missed. Nothing is replayed, so repeat what matters. After
`RESUMED`, your old connection may have missed words and notices too.

### Waiting
A routine call still passes people for every reason but being busy, so it can climb, wait for a
backup or end `UNANSWERED`. Whenever anything changes where it would go, it starts again from the role
that was called: at once, or within a second if only time has passed. A call whose ring has just ended
moves first, then waiting calls, lowest number first, and then a new `WAIT`. Once `--wait` has passed,
it goes on as a `CALL` would.

You can have one call waiting, and can still be rung and `CALL`. While you're in another call, your
waiting one keeps its place and holds up nobody. It ends silently if you drop out or the server restarts.

### Phones that go out of range
If nothing that's sent to a phone reaches it for a minute, it drops out, as with any lost connection.
That happens 60 to 90 seconds after the first thing that it missed, usually at about 75. One that's back
within the minute stays, and gets what it missed at TCP's next try, which can be half a minute later. A
phone that's only silent stays. One that's out of range and is sent nothing goes in 100 to 200 seconds.

Until then it counts as dialed in: it's rung, `GAPS` counts it, and words for it get `OK`. The server
only knows what the other end's system has acknowledged, so it can't notice these:
- A phone that's behind a proxy, such as one for TLS. Give the proxy time limits of its own.
- A phone whose app has frozen, until its buffers are full, or one that nobody is looking at.
- A notice that hasn't been sent yet, because it's waiting for the reply to the phone's own request.
- That a phone is back, if it's sent hundreds of KB meanwhile. It may go before TCP has tried it again.

These times rely on Linux's TCP.

## What's proved
The proofs are about what the server decides. Reading each request, passing it on with the right
person, time and rota, and sending the answer are only tested. The proofs trust the library's tables
and store, and don't show that the server never panics or hangs. They start from an empty rota, and
their rules aren't checked again when one is loaded from disk.

Here, someone is "rung" or "told" once the notice is queued for their phone. They're "busy" while
they're calling, being rung or talking, or have 64 KB of notices queued. Someone whom a reload is
cutting off no longer counts as dialed in.

**Holders**
- A role has a holder exactly when one of its shifts is on, and its shifts never overlap. The holder
  is at the end of the chain of cover from the person on that shift, and isn't away.
- Accepting a swap or cover leaves a holder for every role at every moment that had one. From then
  on, each holder is on the staff, or would have held that role anyway. That's by the staff file as
  it was when the request arrived, so someone who leaves later can still be a holder.
- No saved change makes cover loop, at any moment or through any number of people. Cover is only
  refused as a loop when it would be one.
- If a role's holder isn't on the staff, the answer to `WHO` ends by saying that they've left.

**Offers**
- `ACCEPT` succeeds exactly when the offer is open, was made to that person and has nothing against
  it: it hasn't lapsed, both people are on the staff, calls wouldn't end up with someone who has
  left, a swap's shifts are unchanged, and a cover doesn't overlap, loop or go over the limit of 100.
  The store may still fail to save it.
- Then the cover is in force for the rest of its time, or the two shifts have changed hands. No other
  shift changes, and nor does any other cover from then on.
- Unless a request is from a coordinator, it changes no role, and no shift except by accepting a swap
  between the two people who have those shifts. Nobody covers for someone except by accepting that
  person's offer, or by a coordinator's extending that cover. Only that person or a coordinator can
  end it early. `UNCOVER` only succeeds if it gives back calls that are still to come.
- An offer is just what its maker asked for, is never altered and has a number of its own.
- There's just one way to change the rota, and it succeeds only once the store has saved the change.

**Extending cover**
- `EXTEND` succeeds exactly when it's from a coordinator, the cover isn't over, the new end is later,
  and the added time doesn't overlap, loop or send calls to someone who has left. That's by the time
  and the staff file when the request arrived, and the store may still fail to save it.
- Then it's one cover, by the same stand-in, from the same start to the new end. No shift, offer or
  other cover changes, and a refusal changes none at all. Each holder is on the staff, or would have
  held that role anyway.
- After that, only `UNCOVER` can cut the cover short.

**Calls**
- One call never rings the same phone twice, however it climbs and whoever dials in again.
- A new call's ladder is the role and then each backup in order, with none twice.
- When a call is placed, is declined, times out or loses the phone that's ringing, it rings the first
  holder on its ladder who is dialed in, isn't busy or the caller, and hasn't been rung. The caller is
  told who that is. It ends as unanswered only if there's nobody like that. Only a routine call may
  wait instead, and a call whose caller is being cut off too goes no further.
- Anyone who isn't in a call can `CALL` any role. The person who's being rung can answer or decline,
  and nobody else can. The caller is told who answered.
- Words get through exactly when you're in a conversation, it's the one that `TELL` names, if any, and the
  other person doesn't have 64 KB of notices queued. They go only to that person, and if they're
  refused, nobody gets anything.
- Each call that's ringing or answered has two different people, who are both dialed in and on no
  other such call.
- A conversation only ends when one of its own two people hangs up or loses their connection. No shift
  change, other change to the rota or end of a ring affects it. But nothing proves that a connection
  stays open. The server closes it at a shutdown, if its token is withdrawn, if it stalls for a
  minute partway through a line or while it's being sent something, or if it's out of range.
- `HANGUP call` ends that call if you're in it, unless it's waiting or still ringing you, and otherwise
  changes nothing. It touches no other call, though waiting calls then move as after any hang-up.
- When people are cut off together, none of them is rung, and nobody is rung for them. They all lose
  their phones, and nobody else loses a phone or a conversation with someone who stays.
- Dialing in again leaves every call as it was, and the old connection's end then changes nothing.
- If a conversation goes on over a new connection, the other person is told `REDIALED`, however far
  behind they are, unless the text of that notice is already queued for them.

**Waiting calls**
- A call only begins to wait if it has time left, and for someone who's busy. That's the first holder
  on its ladder who is dialed in, isn't the caller and hasn't been rung.
- Each time the line moves, it leaves no call waiting past its time or for someone who's free. The
  exception is a call whose caller is in another call, which stays just as it was.
- A call that leaves the line in its turn rings someone, or its caller is told that it's unanswered.
- A waiting call has its turn only when none with a lower number could move, and a new `WAIT` is placed
  only when no waiting call could. This trusts that each call is still waiting for the right person.
  That it follows a change of holder, or goes back to a holder who dials in, is only tested.
- Having a call waiting doesn't stop anyone from being rung or placing a `CALL`, and moving the line
  ends or alters no conversation.

## What's only tested
- That a notice is worded rightly and gets from the queue to the right connection, and that the reason
  which it gives is true.
- That the timer ends each ring on time, and that connections stay open through a shift change.
- That the line moves after everything that could affect it, and within a second as time passes. That
  a call only leaves it in its turn, or when its own caller cancels or drops out.
- That a routine call does wait, and doesn't pass a busy holder while it has time left. Whom it rings
  in its turn, who gets `WAITING` and `QUEUED`, and what `CANCEL` and `QUEUE` do. A plain model checks
  these on random nights.
- That a waiting call keeps the backups that it was placed with.
- That a plain `HANGUP` works when it should, and that a valid `COVER` or `SWAP` makes an offer.
- Who gets `EXTENDED`, and which code a refused `EXTEND`, `TELL` or `HANGUP call` gets.
- That `UNCOVER` and `REJECT` work when they should, and that nobody can reject others' offers.
- When a phone that's out of range drops out. The gate checks that against a model of TCP, and
  slow/out_of_range.py checks it on real sockets.
- That a reload at once cuts off just the people whose tokens it withdraws, all together. That the
  calls which were ringing them then move on rightly, whatever the order of dialing in.
- That `REDIALED` comes only when it's due, and that words which quote it can't stand for it.
- Who gets `STAND-IN-LEFT`, and when. That `COVERS` and a call's reason say who has left, and
  that they and `WHO` say it of nobody else.
- That a SIGHUP during the start is harmless, and isn't missed. It's only proved that the server asks
  for that signal before it reads the staff file.
- That a faulty staff file is refused at its first faulty line, shows no token and changes nothing.
- Sign-in, and reading from the staff file who's on the staff and who's a coordinator. The proofs
  trust these.
- What a coordinator's other commands do to the schedule, the lists, the report of gaps and the parser.
- That confirmed changes survive crashes, power failures and a full disk.
- Size: test/run.py has 1,000 roles and 2,000 people dialed in, and checks that a `CALL` rings within a
  second with 1,000 calls waiting. slow/year.sh adds 1.2 million shifts, which take about 200 MB of memory.

## The code
In src/, **schedule**, **covers** and **offers** make up the saved **rota**, and **loops** has the
lemmas about cover. **search** chooses whom to ring, **exchange** holds the calls, **phones** holds
the **notices** that each person has yet to be sent, and **timer** ends rings. **waiting** moves the
**line** of routine calls, and **holders** saves it from looking a role up twice. **talk** runs each
connection, using **staff**, **protocol**, **commands**, **queries** and **gaps**. **staff_file**
refuses a faulty staff file, **sign_ins** drops phones whose tokens are withdrawn, **reach** drops those
that are out of range, and **lost_cover** tells people when a stand-in leaves.
