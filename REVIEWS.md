# Reviews

## 2027-01-09, of b34167d
I found one bug, a small one. All of this was run against the built server, over real sockets.

### What I tried
- 200 random runs of 500 steps against a model of my own, with shifts, swaps, cover, `EXTEND`, calls,
  waiting, redials, reloads that add or remove one person, and kills. Refusal codes, notices about
  calls, `WHO`, `QUEUE` and `GAPS` all matched.
- Odd times from year 0 to 9999, odd text, lines around 2,048 bytes, a request cut short, and huge
  call numbers. Faulty staff files, and ones that were renamed over, relinked or cut short.
- `EXTEND` racing an `ACCEPT` that would loop, and `EXTEND` on a connection that's reset at once.
  Extended cover running out with a call waiting. Syncs that take five seconds, and a shutdown in one.
- Data files cut short, data behind a link, and a second server on the same data.
- 300 wrong tokens, a phone that stops reading, a piped year of shifts, a flood of listings, and
  reloads with 20,000 staff and 5,000 dialed in. In the last three, no call took over 0.1 s.

### Bug: a reload that cuts off two people can ring one of them, or ring for one, on their way out
In each case ward7 has the backup reg, Ann is on ward7 and Cy is on reg. Nina, Ann, Cy and Di dial in,
in that order. The reload comes while a `CALL ward7` is ringing Ann.

NOTES.md says that a phone drops out at once when its token is removed or replaced. README.md says
that a call which passes someone who's off the staff gives the reason `cy has left the staff`.

1. **The backup is never rung.** Reg has the backup con, which Di is on. Nina calls, and the reload
   replaces Ann's and Cy's tokens. Cy dials in with the new one while Di is ringing.
   - Right: the call passes Cy, who isn't dialed in, and rings Cy once Di hasn't answered.
   - Seen: Nina gets `* RINGING 1 cy reg`, though neither of Cy's connections ever gets a `RING`. The
     call ends with `* UNANSWERED 1 ward7: ann lost the connection; reg: cy lost the connection; con:
     di didn't answer`, while Cy is dialed in and free.
2. **The caller is told something false.** Nina calls, and the reload takes Ann and Cy off the staff.
   - Right: no `RINGING` for Cy, and `* UNANSWERED 1 ward7: ann lost the connection; reg: cy has left
     the staff`. That's what she gets if Cy dialed in before Ann.
   - Seen: `* RINGING 1 cy reg`, and then `* UNANSWERED 1 ward7: ann lost the connection; reg: cy lost
     the connection`.
3. **The backup is rung for nobody.** Di calls, and the reload takes Ann and Di off the staff.
   - Right: Cy hears nothing, since the caller has gone.
   - Seen: Cy gets `* RING 1 di ward7: ann lost the connection; reg: cy is on the schedule`, and then
     `* ENDED 1 dropped`.

### For the owner to decide
These look deliberate, or no rule covers them. I saw each one, and each could hurt someone.
1. **Words can reach the wrong person, since `SAY` names no call.** Nina has a call waiting for Ann,
   and is typing `SAY yes, give 5 mg` to Cy. Cy hangs up, and the waiting call rings Ann, who answers.
   Nina presses Enter, and Ann gets `* SAID 2 nina yes, give 5 mg`.
2. **Someone who isn't dialed in never hears that their duty has changed.** Cora extends Bo's cover by
   eight hours while he's offline. He gets nothing when he dials in, and no command lists whom he
   covers for. The same goes for Ann if Cora cancels her cover. `REASSIGN` tells nobody at all.
3. **Cover that has just run out can't be brought back.** `EXTEND` is refused, and only the surgeon,
   who can't type, can offer new cover. The same happens if the stand-in has left (NOTES.md's question).
4. **Half a line ends a conversation.** If `SAY half` arrives and its end doesn't within a minute, that
   phone gets `* BYE idle`, and the other person gets `* ENDED 1 dropped`.
5. **A slow disk misdirects calls.** With five-second syncs, a call rang the surgeon after the old end
   while a timely `EXTEND` was being saved. And a doctor whose own `COVER` was being saved got his
   `RING` only after it had ended, while the caller was told that he "didn't answer".
6. **A staff file that's cut short at a line's end is accepted.** A reload then drops everyone after
   that line, and ends their calls. The log only warns if the file has shrunk to under half its size.
7. **`ROLE ward7` on a role that exists removes its backup,** with a plain `OK`.
8. **A journal that's cut short after a kill loads with what's left.** It came back with 2 of 52
   confirmed roles, and logged only a torn last line. After a clean stop, the same cut exits with 4.

## 2027-01-09, of 3262e51
A second look at the same code, where the review above didn't go. I found two bugs, and the first
matters. The bug above is still open. All of this was run against the built server, over real sockets.

### What I tried
- Phones that go out of range without closing their connections, watched for 16 minutes. Conversations
  that went on for over two minutes with silence, split lines, overlong lines and slow reading.
- Data saved by the build before 20fcc9a, opened by this one. Failed writes and syncs, and a sync of
  45 seconds, during an `ACCEPT`. Twelve kills among 560,000 changes to a full year's rota lost nothing.
- Strangers taking every connection, with few file descriptors or a memory limit. Staff still got in.
- Tokens that look like URLs, comments or hashes, one token for two people, and 3,000 reloads of damaged
  staff files. None crashed the server or logged a token. The staff file inside the data folder.
- Refused `WAIT`s all through a handover, a shutdown during a ring, words that look like notices or
  HTTP, and a chain of cover through 8,000 people.

### Bug 1: a phone that goes out of range stays dialed in for over 15 minutes once it's sent something
Ward7 has the backup reg, Ann is on ward7 and Cy is on reg. Ann's phone stops receiving, and its
connection isn't closed. To do that on loopback, give her client's socket a filter that drops every
packet (`SO_ATTACH_FILTER`, with the one instruction `ret 0`).

NOTES.md says that someone who reads nothing for a minute while the server is sending is dropped.
README.md says that the server closes a connection that stalls for a minute while it's being sent
something. So in each case Ann should drop out about a minute after the first notice that's sent to her.

1. **The nurse goes on talking to nobody.** Nina is talking to Ann when the phone goes, and sends
   `SAY give 5 mg`.
   - Right: Nina gets `* ENDED 1 dropped` after about a minute.
   - Seen: it came after 945 seconds. In another run, further `SAY`s at 5, 10 and 15 minutes each got
     `OK`, and other callers were told that the doctor "is busy".
2. **A routine call waits for a phone that's gone.** As in 1, with Cy dialed in and free. Nora sends
   `WAIT ward7`, and gets `* WAITING 2 ann ward7`.
   - Right: the call rings Cy after about a minute.
   - Seen: it rang Cy after 601 seconds, when `--wait` ran out, and the reason was `ann is busy`.
3. **`GAPS` hides a ward with nobody reachable.** Ann is in no call, and Cy isn't dialed in. Nina's
   `CALL ward7` rings Ann's phone, and ends `UNANSWERED`.
   - Right: after about a minute, `GAPS now +1h` lists ward7 as `offline ann cy`.
   - Seen: it had no line for ward7 until 939 seconds had passed.

The same phone was dropped after 60 seconds if it was flooded with 380 KB of `SAY`, and after 192
seconds if it was sent nothing at all. So ringing it, or saying one line to it, makes the wait five
times as long.

### Bug 2 (small): a staff file that isn't UTF-8 can be refused with no line number
Begin a good staff file with the comment `# café`, saved as Latin-1 (the byte E9).
- Right: the log names line 1. README.md says that it gives the first faulty line's number.
- Seen: it exits with 2, and logs only `tokens_from_file: it isn't UTF-8`. That's all it logs even if a
  later line repeats a name. A reload of a file that isn't UTF-8 can log the same words.

### For the owner to decide
I saw each of these. They look deliberate, or are the library's way, or need unusual input.
1. **When memory runs short, calls fail along with changes to the rota.** With `STET_MEMORY=64M`, a
   third of README.md's figure, `SHIFT` was refused after 925,000 shifts. Once 233 more people had
   dialed in, `HELLO` and `CALL` panicked and reset their connections. With 128M and a full year's
   rota, `GAPS now +400d` reset the coordinator's. With 200M, it worked.
2. **SIGHUP kills a server that's still starting.** With 940,000 shifts to load, it did so a quarter of
   a second in. So a script that restarts the server and then reloads the staff can leave it down.
3. **A later routine call can get ahead when two rings end together.** Role b has the backup a, and
   their holders, Ann on a and Bo on b, are talking. Calls 2 and 3 wait for a, and call 4 for b. Ann
   hangs up, 2 and 4 ring, and nobody answers. Call 4 then rings Ann while 3 still waits. README.md
   allows that, though rule 12's "nobody jumps the line" reads as if it didn't.
4. **`GAPS` can take minutes on a long ladder, and the coordinator's phone can't ring meanwhile.** With
   200 roles in one ladder, handovers a minute apart and only the top role dialed in, a month took 14
   seconds and a year took 249, to say `OK 0`. With 50 roles, a year took 4. Nobody else was held up.
