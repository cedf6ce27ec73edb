# Notes

## Open questions about the spec
- **What is "the coming shift"?** Each role has its own shift times, so there's no one answer. The
  report looks 24 hours ahead, which takes in the rest of this shift and all of the next if shifts
  last 12 hours or less. A coordinator can give exact times instead.
- **Who will be "reachable" later?** Nobody knows who'll be dialed in tonight. So the report tells
  apart a stretch with nobody to ring, even among the backups, from one whose people just aren't
  dialed in yet.
- **Is cover for a role or for a person?** For a person. Someone in surgery can't answer for any of
  their roles, so cover takes all of them. The person who covers has to agree.
- **Is a conversation speech?** It's lines of text here, relayed between the two people.

## Rules that must always hold
1. An accepted swap or cover never leaves a role without a holder.
2. Cover that would go round in a loop is refused.
3. One call never rings the same person twice.
4. A shift change never cuts off a conversation.
5. A call goes to whoever holds the role right now, and never rings someone who's away with cover.
6. Nobody is handed a shift or cover that they didn't agree to, except by a coordinator.
7. A change to the rota that was confirmed is never lost, and a swap never half happens.
