# Notes

## Open questions about the spec
- **What makes a set "accepted"?** Taken here as: every page can be read, no examples conflict, and
  every example replays. One such problem refuses the whole set. A state with no way out is only a
  warning, since a manual that's half written can still be practiced.
- **What is "no way out"?** Taken as: no commands lead from that state to the end of the connection.
  So if no example ever ends the connection, every state is reported.
- **Who may use author mode?** Taken as: anyone on the server's own machine, at a port of its own.
  It shows what callers typed, so it's never offered to the network.

## Rules that must always hold
1. If my transcripts were accepted, a caller who types one of them gets exactly the replies that I
   wrote.
2. A command that's written out in full wins over one with a placeholder, whichever page comes first.
3. If two examples answer the same pattern differently in the same state, I'm told both source lines,
   and the server never quietly picks one.
4. A reply is filled with what I typed earlier: never with a blank, and never with what another caller
   typed.
5. A command that no page explains leaves my session as it was, and the authors get to see it.
6. Every state with no way out is reported, and no other state is.

## Other rules
