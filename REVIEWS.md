# Reviews

## 2027-01-09, of b34167d
I found one bug, a small one. All of this was run against the built server, over real sockets.

### What I tried
- 200 random runs of 500 steps against a model of my own, with shifts, swaps, cover, `EXTEND`, calls,
  waiting, redials, reloads that add or remove one person, and kills. Refusal codes, notices about
  calls, `WHO`, `QUEUE` and `GAPS` all matched.
- Odd times from year 0 to 9999, odd text, lines around 2,048 bytes, a request cut short, and huge
  call numbers. Faulty staff files, and ones that were renamed over, relinked or cut short.
- `EXTEND` racing an `ACCEPT` that would loop, and `EXTEND` on a connection that's reset at once.
  Extended cover running out with a call waiting. Syncs that take five seconds, and a shutdown in one.
- Data files cut short, data behind a link, and a second server on the same data.
- 300 wrong tokens, a phone that stops reading, a piped year of shifts, a flood of listings, and
  reloads with 20,000 staff and 5,000 dialed in. In the last three, no call took over 0.1 s.

### Bug: a reload that cuts off two people can ring one of them, or ring for one, on their way out
In each case ward7 has the backup reg, Ann is on ward7 and Cy is on reg. Nina, Ann, Cy and Di dial in,
in that order. The reload comes while a `CALL ward7` is ringing Ann.

NOTES.md says that a phone drops out at once when its token is removed or replaced. README.md says
that a call which passes someone who's off the staff gives the reason `cy has left the staff`.

1. **The backup is never rung.** Reg has the backup con, which Di is on. Nina calls, and the reload
   replaces Ann's and Cy's tokens. Cy dials in with the new one while Di is ringing.
   - Right: the call passes Cy, who isn't dialed in, and rings Cy once Di hasn't answered.
   - Seen: Nina gets `* RINGING 1 cy reg`, though neither of Cy's connections ever gets a `RING`. The
     call ends with `* UNANSWERED 1 ward7: ann lost the connection; reg: cy lost the connection; con:
     di didn't answer`, while Cy is dialed in and free.
2. **The caller is told something false.** Nina calls, and the reload takes Ann and Cy off the staff.
   - Right: no `RINGING` for Cy, and `* UNANSWERED 1 ward7: ann lost the connection; reg: cy has left
     the staff`. That's what she gets if Cy dialed in before Ann.
   - Seen: `* RINGING 1 cy reg`, and then `* UNANSWERED 1 ward7: ann lost the connection; reg: cy lost
     the connection`.
3. **The backup is rung for nobody.** Di calls, and the reload takes Ann and Di off the staff.
   - Right: Cy hears nothing, since the caller has gone.
   - Seen: Cy gets `* RING 1 di ward7: ann lost the connection; reg: cy is on the schedule`, and then
     `* ENDED 1 dropped`.

### For the owner to decide
These look deliberate, or no rule covers them. I saw each one, and each could hurt someone.
1. **Words can reach the wrong person, since `SAY` names no call.** Nina has a call waiting for Ann,
   and is typing `SAY yes, give 5 mg` to Cy. Cy hangs up, and the waiting call rings Ann, who answers.
   Nina presses Enter, and Ann gets `* SAID 2 nina yes, give 5 mg`.
2. **Someone who isn't dialed in never hears that their duty has changed.** Cora extends Bo's cover by
   eight hours while he's offline. He gets nothing when he dials in, and no command lists whom he
   covers for. The same goes for Ann if Cora cancels her cover. `REASSIGN` tells nobody at all.
3. **Cover that has just run out can't be brought back.** `EXTEND` is refused, and only the surgeon,
   who can't type, can offer new cover. The same happens if the stand-in has left (NOTES.md's question).
4. **Half a line ends a conversation.** If `SAY half` arrives and its end doesn't within a minute, that
   phone gets `* BYE idle`, and the other person gets `* ENDED 1 dropped`.
5. **A slow disk misdirects calls.** With five-second syncs, a call rang the surgeon after the old end
   while a timely `EXTEND` was being saved. And a doctor whose own `COVER` was being saved got his
   `RING` only after it had ended, while the caller was told that he "didn't answer".
6. **A staff file that's cut short at a line's end is accepted.** A reload then drops everyone after
   that line, and ends their calls. The log only warns if the file has shrunk to under half its size.
7. **`ROLE ward7` on a role that exists removes its backup,** with a plain `OK`.
8. **A journal that's cut short after a kill loads with what's left.** It came back with 2 of 52
   confirmed roles, and logged only a torn last line. After a clean stop, the same cut exits with 4.
