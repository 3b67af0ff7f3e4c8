# Reviews

## 2027-01-06, after "Spike a headline"
**No bug found.** I read the code, and tried these on the built server, with real sockets and real time:
- The situations in the ticket's seven cases, 5,000 spikes in a row, and five people who kept spiking
  for five minutes, with and without setting. The first on the bench never waited over 97 seconds.
- Five minutes of random play by each of 1, 2, 3, 5 and 7 people at once. Each of some 6,000 `look`s
  showed all 73 letters, at most three people with lines, and Pip just when he was due. A latecomer
  read all 125 panels as they were first shown.
- A thief who quits and returns under the same name, a watcher's `set` that sends Pip out, Pip's nap,
  lines of 256 and 257 bytes, bad UTF-8, huge numbers for `cloth`, a half-closed connection, a caller
  who gives no name, one who stops reading, and a restart with a line at the lever.
- A room of 250, flooded with `spike`, `set`, `stand` and `sit`. Nobody was dropped, a cast came on
  time, and the server used 12 MB.

### For the owner to decide
README.md or NOTES.md allows each of these, but each could hurt a player. The worst is first.
1. **One player's spikes can throw another out of the room.** Spikes have no rate limit, and everyone
   hears each one. Bob sent `spike` from a script, some 45,000 a second, while Cy read steadily at
   100 KB a second. After about a second Cy was clocked out, which ends his stool and score, with
   "You've fallen too far behind." Should spikes be limited, or their news thinned?
2. **A spike isn't always a fresh start, yet it can stretch a turn.** This is the open question in
   NOTES.md. Ann, Bob and Cy each typed `spike` and `set` every 1.5 seconds while Di and Ed waited. At
   90 seconds the editor pulled Ann's lever, on a headline that she'd had for 1.3 seconds. But Cy kept
   his stool for over 280 seconds, with someone always waiting. Should a spike start a new 90 seconds
   while someone waits?
3. **Spiking gets around the shortage of brass.** With Ann's line set, Bob typed `spike` and `set`
   until he had a full line with no pinch. In ten tries that took 1 to 9 spikes, and 3 on average. So
   two players need never fight over a letter. Should a spike cost something?
4. **Callers with no name can shut everyone else out.** With only Ann in the room, one machine opened
   249 connections that typed `help`. The next caller was told "The room is packed to the door."
   README.md says not to open the server to strangers. Is that enough?
