# Reviews

## 2027-01-06, after "Spike a headline"
**No bug found.** I read the code, and tried these on the built server, with real sockets and real time:
- The situations in the ticket's seven cases, 5,000 spikes in a row, and five people who kept spiking
  for five minutes, with and without setting. The first on the bench never waited over 97 seconds.
- Five minutes of random play by each of 1, 2, 3, 5 and 7 people at once. Each of some 6,000 `look`s
  showed all 73 letters, at most three people with lines, and Pip just when he was due. A latecomer
  read all 125 panels as they were first shown.
- A thief who quits and returns under the same name, a watcher's `set` that sends Pip out, Pip's nap,
  lines of 256 and 257 bytes, bad UTF-8, huge numbers for `cloth`, a half-closed connection, a caller
  who gives no name, one who stops reading, and a restart with a line at the lever.
- A room of 250, flooded with `spike`, `set`, `stand` and `sit`. Nobody was dropped, a cast came on
  time, and the server used 12 MB.

### For the owner to decide
README.md or NOTES.md allows each of these, but each could hurt a player. The worst is first.
1. **One player's spikes can throw another out of the room.** Spikes have no rate limit, and everyone
   hears each one. Bob sent `spike` from a script, some 45,000 a second, while Cy read steadily at
   100 KB a second. After about a second Cy was clocked out, which ends his stool and score, with
   "You've fallen too far behind." Should spikes be limited, or their news thinned?
2. **A spike isn't always a fresh start, yet it can stretch a turn.** This is the open question in
   NOTES.md. Ann, Bob and Cy each typed `spike` and `set` every 1.5 seconds while Di and Ed waited. At
   90 seconds the editor pulled Ann's lever, on a headline that she'd had for 1.3 seconds. But Cy kept
   his stool for over 280 seconds, with someone always waiting. Should a spike start a new 90 seconds
   while someone waits?
3. **Spiking gets around the shortage of brass.** With Ann's line set, Bob typed `spike` and `set`
   until he had a full line with no pinch. In ten tries that took 1 to 9 spikes, and 3 on average. So
   two players need never fight over a letter. Should a spike cost something?
4. **Callers with no name can shut everyone else out.** With only Ann in the room, one machine opened
   249 connections that typed `help`. The next caller was told "The room is packed to the door."
   README.md says not to open the server to strangers. Is that enough?

## 2027-01-06, a second review
**No bug found.** I read the code, and tried what the review above didn't, on the built server:
- Twelve mornings of eight minutes, with 2, 3 or 6 players, against a ledger of my own. It agreed on the
  victim and real word of 3,000 pinches, and on the reading, blame, scores and `who` counts at 960 casts.
  Of 1,714 headlines dealt, none was in use, just spiked or among the last 20 cast, and all but one clashed.
- Lines sent in pieces, one of them left half typed for over five minutes while news came, and one at a
  shutdown. Also CRLF, telnet's control bytes, an HTTP request, names such as Post and From, and IPv6.
- The server frozen for 100 seconds with three lines at the lever. They were then cast in order, a second apart.
- 2 GB of `look` and `cloth` in a full room, during which a cast came on time. Then 249 connections were
  reset together, and 20,000 visitors pulled and vanished. All 73 letters came back, and memory didn't grow.

### For the owner to decide
README.md or NOTES.md allows each of these too. The worst is first, and the four above are still open.
1. **The machine can put a slur on the cloth.** The word list favors nothing rude, but when no spare makes
   a listed word, nothing rules a rude one out. Ann set DUKE WEDS LOCAL BRIDE, and Cy pinched her U. In 3
   of 40 tries a Y dropped in. I cast such a line: the word filled all four medallions, over "cast by
   Ann", for every latecomer to read. Should there be a short list of words that it never makes?
2. **Someone who only looks in can have every lever pulled.** Ann, Bob and Cy had been playing their
   headlines for 92 seconds, with nobody waiting. Di clocked in, and quit 0.4 seconds later. The editor
   had pulled all three levers, with no warning, and Bob and Cy were each blamed for a spoiled line.
   Should players get a few seconds' notice when someone starts to wait?
3. **Pip can be "since fled" while he's in the room.** He took Ann's G. Bob, in the gallery, typed `sit`
   and `stand`, so Pip went out and came back, and then took her B. Her panel says both "Blame Pip, who
   took the B." and "Blame Pip (since fled), who took the G." Should he be the same Pip when he's back?
4. **People who have wandered off still get their turns.** Fifteen people clocked in and typed nothing
   more. Ann came next, and waited 300 seconds while nobody made a move, since each was given a stool for
   60 seconds. Should someone who doesn't touch a new headline make way sooner?
5. **Leaving at the lever wipes out a disaster.** Ann pulled, and Bob pinched her B. She hung up with a
   second to go, and came straight back. Nothing was cast, and Bob had 0 blamed. It costs her the score
   that she had. Should a pulled line be cast even so?
