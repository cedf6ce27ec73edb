# Call the Job

This is a hospital switchboard. A nurse who needs the doctor for ward 7 calls that job, and doesn't have
to know who's doing it tonight. The server works out who it is, rings them, tries their backup if they
don't answer, and tells the nurse who answered and why. Staff dial in over TCP, and talk in lines of text.

These words are used throughout:
- A **role** is a job that can be called, such as `ward7`. It may have another role as its **backup**.
- A **shift** puts one person on a role for a stretch of time. Two people can agree to **swap** shifts.
- **Cover** is an agreement that one person, the **stand-in**, takes all of another's calls for a time,
  such as during surgery. It begins as an **offer**, as a swap does, which the other person has to accept.
- The **rota** is all that the server saves: the roles, shifts, cover and open offers. A
  **coordinator** is someone who may change its roles and shifts.
- A role's **holder** is whoever takes its calls at a given moment. That's the person on the shift, or
  their stand-in if they have cover, or that person's stand-in, and so on.
- A call's **ladder** is the role that was called, then its backup, then that role's backup, and so on.
  The call **climbs** it past each holder who doesn't answer, is busy, isn't dialed in or is the caller.
- Someone is **busy** while they're calling, being rung or talking, or are 64 KB behind with reading.

## Run it
These commands build the server, write a staff file and start it. Cora is the coordinator.

    stet build
    printf '%s\n' 'cora 1 example-token-for-cora' 'nina 0 example-token-for-nina' \
      'ann 0 example-token-for-ann' 'bo 0 example-token-for-bo' > tmp/staff
    tmp/main --listen 127.0.0.1:7000 --staff tmp/staff

It's ready once it prints `listening on 127.0.0.1:7000`. A first start also logs these lines, and
none of them is a failure:
- `WARNING: the data folder has no store` and `journal: state wasn't in data` mean that it has begun an
  empty rota. On any later start they'd mean that the rota is missing. Once you have one, set
  `DATA_THERE=1` in the environment, and the server will refuse to start without it.
- `backup: the server doesn't know of any backup` means that nothing is known to copy the data folder off
  this machine. It comes at every start until you set `BACKUP_SENT` as it says, to `none` for a trial.

Now connect once for each person, as with `nc 127.0.0.1 7000`. Here `>` is what they type, and `<` is
what they see. Each has 30 seconds to send `HELLO`, and Bo has 20 to answer. Ann never dials in, so
Nina's call climbs to Bo.

    cora> HELLO example-token-for-cora
    cora< OK cora
    cora> ROLE registrar
    cora< OK
    cora> ROLE ward7 registrar
    cora< OK
    cora> SHIFT ward7 ann now +12h
    cora< OK
    cora> SHIFT registrar bo now +12h
    cora< OK
    bo>   HELLO example-token-for-bo
    bo<   OK bo
    nina> HELLO example-token-for-nina
    nina< OK nina
    nina> CALL ward7
    nina< OK 1
    nina< * RINGING 1 bo registrar
    bo<   * RING 1 nina ward7: ann isn't dialed in; registrar: bo is on the schedule
    bo>   ANSWER 1
    bo<   OK
    nina< * CONNECTED 1 bo ward7: ann isn't dialed in; registrar: bo is on the schedule
    nina> TELL 1 Bed 4 has a fever
    nina< OK
    bo<   * SAID 1 nina Bed 4 has a fever

### Options and exit codes
| Option | What it sets | Default |
|-|-|-|
| `--listen HOST:PORT` | Where staff dial in | It's required |
| `--staff FILE` | The staff file | It's required |
| `--ring TIME` | How long each person is rung, from `1s` to `10m` | `20s` |
| `--wait TIME` | How long after it's placed a routine call (`WAIT`) may still wait, from `1s` to `1h` | `10m` |
| `--data FOLDER` | Where the rota is saved | `data` |

The server exits with 0 after SIGTERM. It exits with 2 for a bad option, setting or staff file, with 3 if
another server is using the data folder, with 4 if the data is damaged, and with 1 for any other failure,
such as a port that's in use. It doesn't encrypt, so put a TLS proxy in front of it on a real network.

### The staff file
The staff file has a line for each person: a name, 1 for a coordinator or else 0, and a token of at
least 16 random characters. After you edit it, send the server SIGHUP to reload it. If it's still
starting, the edit takes effect within a second of "listening". But SIGHUP does end it in the instant
after launch, so a script that has only just launched it should wait for that line.

A file is refused if it has one name on two lines, a name that the protocol doesn't allow, a token
written out with fewer than 16 characters, or a line that isn't UTF-8, even a comment. At the start the
server then exits, and at a reload it keeps the staff as they were. Either way it logs the first faulty
line's number and what's wrong.

## The protocol
A request is a line of UTF-8, and the first is `HELLO token`. Each gets one reply: `OK …`, or
`ERR code explanation`. A list is `OK n` and then n lines. After `ERR maybe-saved` or no reply, a
change to the rota may or may not have been made, and on a slow disk may still be on its way.
A person has one connection, and a new one takes over from the old, along with any call.

A time is `now`, a time from now such as `+90m`, or one such as `2027-01-08T20:00:00+01:00`. Replies
use UTC. A shift or a cover is named by any time within it.

| Anyone can send | To |
|-|-|
| `CALL role` | Start a call. The reply has its number |
| `WAIT role` | Start a routine call, which waits for a busy holder where `CALL` would climb past them |
| `CANCEL call` | Give up your own waiting call. Nobody is told |
| `QUEUE role` | List the calls that are waiting for a role, lowest number first, as `call caller time-placed` |
| `ANSWER call`, `DECLINE call` | Take a call that's ringing, or pass it on at once |
| `TELL call words` | Talk, only if that's the conversation you're in. Otherwise it gets `ERR no-call` |
| `SAY words`, `HANGUP` | Talk in whichever conversation you're in, and end or give up a call that isn't waiting |
| `HANGUP call` | Hang up only if that's the call you're in. Otherwise it gets `ERR no-call` |
| `COVER person from until` | Ask them to take all your calls. The reply has the offer's number |
| `SWAP my-role time their-role time` | Offer a shift of yours for someone else's |
| `ACCEPT offer`, `REJECT offer` | Answer an offer. `REJECT` also withdraws your own |
| `UNCOVER person time` | Cancel your own cover. A coordinator can cancel anyone's |
| `WHO role [time]` | Ask who holds a role, and why |
| `ROLES`, `SHIFTS role`, `COVERS person`, `OFFERS`, `HELP` | List things |

| A coordinator can send | To |
|-|-|
| `ROLE role [backup]`, `RETIRE role` | Add a role or replace its backup, and remove a role. `ROLE` with no backup removes the old one |
| `SHIFT role person from until` | Add a shift |
| `REASSIGN role time person`, `UNSHIFT role time` | Put someone else on a shift, or remove it |
| `EXTEND person time until` | Move the end of that person's cover later, at once and with no offer |
| `GAPS [from until]` | List when each role will have nobody reachable, by default in the next 24 hours |

A line of `GAPS` is `role from until unstaffed` if neither the role nor its backups have anyone, or
`role from until offline people…` if they do, but none of those people is dialed in now.

`EXTEND` works on a cover that's in force or to come, which keeps its stand-in and its start. It gets
`bad-time` unless the new end is later, and `overlap` if it runs into the person's next cover. Like an
offer, it gets `cover-loop` or `stand-in-left` if calls in the added time would go round in a loop or
end up with someone who has left the staff. After `stand-in-left`, `REASSIGN` the shift, or its calls go
back to the person who's away once the cover ends.

Taking someone off the staff leaves their shifts and cover in force. While they're off it, `COVERS`
ends the line of each cover by them with `left`, `WHO` adds `, but bo has left the staff` if they're
the holder, and a call that passes them gives the reason `bo has left the staff`.

A line that begins with `*` is a notice, and can come before or after any reply. Notices aren't kept for
someone who isn't dialed in, apart from their own `STAND-IN-LEFT`. `REASSIGN` tells nobody, so tell the
people whom it moves yourself.

| For | Notices |
|-|-|
| The caller | `RINGING call person role`, then `CONNECTED call person why` or `UNANSWERED call why` |
| Whoever is rung | `RING call caller why` |
| A routine call's caller | `WAITING call person role`, when it begins to wait and whenever that person or role changes |
| Whoever it waits for | `QUEUED call caller role`, at the same times |
| Either end of a call | `SAID call person words`, and `ENDED call` with `hung-up`, `dropped` or `no-answer` |
| A new connection that took over a call | `RESUMED call state person why`, where the state is `calling`, `rung-by` or `talking` |
| The other person, if that call had been answered | `REDIALED call person` |
| A new connection that took over a waiting call | Its last `WAITING`, after any `RESUMED` |
| An offer's people | `OFFER`, `ACCEPTED` or `REJECTED`, and the offer's line as in `OFFERS` |
| A cover's people | `UNCOVERED person stand-in from until`, and `EXTENDED` with the same words and the new end. Whoever asked gets just the reply |
| The person covered and every coordinator | `STAND-IN-LEFT person stand-in from until`, for each cover that isn't over when a reload takes its stand-in off the staff |
| Whoever dials in | `STAND-IN-LEFT`, after any notices about calls, for each of their own covers that `COVERS` marks `left` |
| A connection that's ending | `BYE` with `replaced`, `revoked`, `shutdown`, `full`, `idle` or `too-long` |

**`SAY` goes to whoever you're talking to when it arrives.** If one call ends and another begins while
you type, that's someone else. So use `TELL`.

**`OK` to `TELL` or `SAY` is no receipt.** The server can't know what was read, so the last words before
`REDIALED` or `ENDED` may have been missed. Nothing is replayed, so repeat what matters. After
`RESUMED`, your old connection may have missed words and notices too.

### Waiting
A routine call still passes people for every reason but being busy, so it can climb, wait for a
backup or end `UNANSWERED`. Whenever anything changes where it would go, it starts again from the role
that was called: at once, or within a second if only time has passed. Once `--wait` has passed, it goes on
as a `CALL` would. The waiting calls form the **line**. A call whose ring has just ended moves first, then
those in the line, lowest number first, and then a new `WAIT`.

You can have one call waiting, and can still be rung and `CALL`. While you're in another call, your
waiting one keeps its place and holds up nobody. It ends silently if you drop out or the server restarts.

### Phones that go out of range
If nothing that's sent to a phone reaches it for a minute, it drops out, as with any lost connection.
That happens 60 to 90 seconds after the first thing that it missed, usually at about 75. One that's back
within the minute stays, and gets what it missed at TCP's next try, which can be half a minute later. A
phone that's only silent stays. One that's out of range and is sent nothing goes in 100 to 200 seconds.

Until then it counts as dialed in: it's rung, `GAPS` counts it, and words for it get `OK`. The server
only knows what the other end's system has acknowledged, so it can't notice these:
- A phone that's behind a proxy, such as one for TLS. Give the proxy time limits of its own.
- A phone whose app has frozen, until its buffers are full, or one that nobody is looking at.
- A notice that hasn't been sent yet, because it's waiting for the reply to the phone's own request.
- That a phone is back, if it's sent hundreds of KB meanwhile. It may go before TCP has tried it again.

These times rely on Linux's TCP.

## Known limits
- A staff file that's cut short at a line's end is accepted, so a reload then drops everyone after that
  line. Write the new file under another name, and rename it.
- The rota is saved as a journal of changes. If that's cut short after the server was killed, as by a
  partial copy, it loads with what's left, though changes that were confirmed are missing.
- `GAPS` is slow on a very long ladder: about 14 seconds for a month of 200 roles.
- When memory runs short, changes to the rota are refused, and dialing in and calls can fail too. The
  largest rota that's allowed takes about 200 MB.
- Once a sync of the disk has stalled for a minute, the server answers nobody until it ends.

## What a hospital can rely on
These are proved, for any rota and any order of events:
1. An accepted swap or cover never leaves a role without a holder.
2. Cover never goes round in a loop.
3. A `CALL` rings the first holder on its ladder who can take it, and the caller is told who answered.
4. One call never rings the same person twice.
5. A shift change never cuts off a conversation, and nor does any other change to the rota.
6. Nobody is handed a shift or cover that they didn't agree to, except by a coordinator.
7. Words sent with `TELL` go only to the other person in the call that they name.

The proofs are about what the server decides. Reading each request, passing it on with the right person,
time and rota, and sending the answer are only tested. So is keeping the rota through a crash.

### What's proved, in more detail
The proofs trust the library's tables and store, and don't show that the server never panics or hangs, or
that a connection stays open. They start from an empty rota, and their rules aren't checked again when
one is loaded from disk. Someone is "rung" or "told" once the notice is queued for their phone.

- **Holders.** A role's shifts never overlap, and it has a holder exactly when one is on. Neither accepting
  an offer nor `EXTEND` gives a role to someone who was off the staff when the request arrived. If the
  holder has left since, `WHO` says so. Cover is only refused as a loop when it would be one.
- **Offers.** An offer is just what its maker asked for. `ACCEPT` succeeds exactly when the offer is open,
  was made to that person and has nothing against it, and then does just what was offered. Only the person
  covered or a coordinator can end cover early.
- **Extending cover.** `EXTEND` succeeds exactly when a coordinator moves a cover that isn't over to a later
  end, with no overlap, loop or calls for someone who has left. It changes nothing else.
- **Saving.** There's one way to change the rota, which succeeds only once the store has saved the change.
  So a request that's allowed can still fail to be saved.
- **Calls.** Anyone who isn't in a call can `CALL` any role. It ends as unanswered only if nobody on its
  ladder can be rung. Only the person who's being rung can answer or decline. Each call that's ringing or
  answered has two different people, who are both dialed in and on no other such call.
- **Conversations.** One ends only when one of its own two people hangs up or loses their connection.
  Words get through exactly when you're in a conversation, it's the one that `TELL` names, if any, and the
  other person isn't 64 KB behind. `HANGUP call` ends no other call.
- **Dialing in again** leaves every call as it was, and the old connection's end then changes nothing. The
  other person in a conversation is told `REDIALED`, unless that text is already queued for them.
- **Cutting people off.** When people are cut off together, none of them is rung, and nobody is rung for
  them. Nobody else loses a phone, or a conversation with someone who stays.
- **Waiting calls.** A call only begins to wait for someone who's busy, and who's the first holder that it
  could otherwise ring. Each time the line moves, it leaves no call waiting past its time or for someone
  who's free, unless its caller is in another call. A waiting call has its turn only when no waiting call
  with a lower number could move, and a new `WAIT` comes after them all. That trusts that each is still
  waiting for the right person. Having a call waiting doesn't stop anyone from being rung or placing a `CALL`.

### What's only tested
- Confirmed changes survive crashes, power failures and a full disk.
- Each notice is worded rightly, gives a true reason and gets to the right connection. The right people
  get `WAITING`, `QUEUED` and the notices about offers and cover, and `REDIALED` comes only when it's due.
- Rings end on time, and connections stay open through a shift change.
- A routine call does wait, keeps its place and its backups, and rings the right person in its turn. The
  line moves whenever it should, and follows a new holder or one who dials in. A plain model checks most
  of this on random nights, along with `CANCEL` and `QUEUE`.
- Sign-in works, and the staff file says who's on the staff and who's a coordinator. The proofs trust both.
- A faulty staff file changes nothing and shows no token, and a SIGHUP during the start isn't missed.
- A reload cuts off just the people whose tokens it withdraws, and the calls that were ringing them
  move on rightly.
- A phone that's out of range drops out on time. That's checked against a model of TCP, and on real
  sockets by slow/out_of_range.py.
- The other commands do what's described above, including the lists, `GAPS` and a coordinator's changes to
  roles and shifts. Each refusal has the right code.
- The server copes with a large hospital. test/run.py has 1,000 roles and 2,000 people dialed in, and checks
  that a `CALL` rings within a second with 1,000 calls waiting. slow/year.sh adds 1.2 million shifts.

## The code
NOTES.md has the rules that must always hold, and the finer ones that this page leaves out. To check a
change, run `stet prove --thorough` and then `stet test --thorough --scripts`. The scripts in slow/ take
minutes, and are run by hand. Each name in bold is a module in src/.

- **schedule**, **covers** and **offers** make up the **rota**, and **loops** has the lemmas about cover.
- **exchange** holds the calls. Its parts, in src/exchange/, are **sessions** for dialing in and dropping
  out, **actions** for what people do with their phones, **routing**, **waiting**, and the **vocabulary**
  of its claims.
- **search** chooses whom to ring, **line** holds the waiting calls, and **holders** saves looking a role up
  twice. **phones** knows who's dialed in, and holds the **notices** that each has yet to be sent.
- **talk** runs each connection, using **protocol**, **commands**, **queries**, **gaps** and **refusal**.
- **staff** and **staff_file** read the staff. **sign_ins** keeps each connection's socket and token, and
  takes its phone away when it ends or the token is withdrawn.
- **timer** ends rings, **reach** drops phones that are out of range, and **background** keeps a panic in
  such work from ending the server. **lost_cover** tells people when a stand-in leaves.

A module's own tests are beside it. src/scenes/ has the tests of the whole server, with a file for each
subject and their helpers in hospital.tests. The Python scripts share test/harness.py.
