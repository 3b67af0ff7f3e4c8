# Notes

## Open questions
None.

## Rules that must always hold
1. Every brass letter is in exactly one place: the machine, or one slot of one line.
2. When my line is cast or spiked, or I leave my stool or the room in any way, all its letters go back
   in the machine. A spike never changes the cloth, any person's score or another person's line.
3. A cast line never changes, and a latecomer reads the same cloth as those who were there.
4. No word of any line, in the room or on the cloth, is ever a barred word. So a spare never drops into
   a gap if it makes one, or would once any of that word's other slots were put right. The gap gets one
   of the other spares if there are any, and one that makes a real word if any of them does.
5. Nobody can pinch a letter that they don't need, and I'm never blamed for one that I didn't take.
6. If I'm the only one playing I have Pip for company, however many are watching, and he plays by the
   same rules as I do. He's never there while two people are playing, and his coming or going changes
   nobody else's line or order at the lever.
7. Any headline that I'm handed can be set, if I can get the letters from the others.
8. However people change places, a line that I've pulled is cast unless I leave the room. I wait six
   seconds for it, and about a second at most for each line that's ahead of mine.
9. At most three people have lines, and no stool is free while anyone waits.
10. Nobody behind me on the bench gets a stool before I do. Once I'm first I wait 100 seconds at most,
    whatever the others do.
11. The editor never calls time on me without 15 seconds' warning.

## Other rules

### Coming and going
- A name is a letter and then letters or digits, 12 at most, in any case. Pip's name is reserved. At the
  name prompt, `help` and `quit` work as they do in the room, which hears of neither. Any other
  command's word, such as `look`, is a name.
- A person keeps their name, score, blame and hot fingers in any place, and through a spike. Their score
  leaves the room with them, and a person who returns is a newcomer.
- The server drops a connection that's silent for five minutes before giving a name, sends a line over
  256 bytes, reads nothing of a backlog for a minute, or falls 1,000 messages behind. A cast counts as
  two messages.

### Headlines
- Every headline after the morning's first is chosen to clash with those of Pip and of the people who are
  playing. It's neither in use, even by a watcher, nor among the last 20 cast, as long as any others are
  left, and that comes before a clash.
- A spiked headline doesn't count as cast. It's kept from its owner for just that one deal, so a second
  spike may bring it back. There's no limit on spikes, and Pip never spikes.

### Setting, pinching and casting
- `set` leaves a gap where a letter can't be had. It also moves a letter that's in the wrong slot of
  the same line.
- A pinch that names nobody favors a line at the lever, and then a slot where a real word results.
  A wrong letter that it pushes out of the thief's own line counts as a spare. A refused pinch doesn't
  warm the fingers.
- A line with gaps can be cast, but an empty one can't. Casts are at least a second apart.
- A player who leaves with the lever down casts nothing, and nor does Pip if he's sent out. The lines
  behind move up, so one may be cast sooner than was announced, but never in under six seconds.
- The blame for a slot stays with whoever took its right letter, until it's put right. A thief who
  has left the room is marked "since fled".

### Taking turns
- A stool counts as free only once it's been given up. So a watcher makes way, and the editor pulls,
  even if another line is about to be cast. Both stop as soon as the bench is empty.
- The longest watcher makes way first, within a second, and the editor pulls for the oldest turn first.
  In a tie, the one who clocked in first goes first. The editor's pull isn't a move of the line's owner.
- A turn's 90 seconds run even while nobody is waiting. Nobody is warned at the lever, or twice in a wait.
- A warning lapses if the bench empties, and a later wait needs a new one. A caster who swaps places with
  the only one waiting doesn't empty it.
- The 15 seconds run from the warning itself, so a stalled server doesn't shorten them. Someone who has
  been warned and then lapses into watching makes way at once, like any watcher.

### Pip
- When the clock makes Pip due, he comes within a second. When a watcher's move makes two playing, the
  move is carried out first and he's then sent out. The hint that follows the move allows for the letters
  that he has given back.
- Pip is the same Pip at every visit. A panel names him once, and as fled only if he's out at the cast.
  If he's in, it counts as 1 blamed. His score starts again when he returns.
- Pip naps about 90 seconds after his arrival or the last person's move, whichever is later.
  Anybody's `set`, `pinch`, `pull` or `spike` wakes him, from any place, even if it's refused. Clocking
  in, `sit`, `stand` and the editor's pull don't. A newcomer isn't told that he's already there.

### What people are told
- A victim hears of a pinch at once, but isn't told the thief's name until the cast.
- The whole room hears of a spike, in the same words even if the line was empty.
- When lines go back in the machine, someone who is partway through a line and not at the lever is told
  of the first letter that they're short of and that it has just gained, if any. That's said once, after
  the last of those lines.
- Off a stool, a person gets no hints to set or pinch. A refused move tells them their number on the
  bench, or to type `sit`, and so does the end of `look`.
- The room hears who leaves a stool, and who takes one from the bench or the gallery. It doesn't hear
  of a move between those two. Someone with no line isn't said to tip one back.
- A person is told their number when they join the bench and whenever it changes. Someone who is sent
  to the gallery is told why, and to type `sit`.
- `look` lists the lines, then the bench in order, then the gallery by name. The row of a watcher on a
  stool ends with ", watching". No other does, nor Pip's, even while he naps.
