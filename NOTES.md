# Notes

## Open questions
- **Should a refused move wake Pip?** It doesn't count as playing, but "anybody's move wakes him".
  Today a refused `set`, `pinch` or `pull` wakes him and puts off his nap, as it always has.

## Rules that must always hold
1. Every brass letter is in exactly one place: the machine, or one slot of one line.
2. When I cast my line or leave, however I leave, all its letters go back in the machine.
3. A cast line never changes, and a latecomer reads the same cloth as those who were there.
4. Nobody can pinch a letter that they don't need. The gap gets a spare if the machine has any, and
   one that makes a real word if any does.
5. I'm never blamed for a letter that I didn't take.
6. If I'm the only one playing I have Pip for company, however many are watching, and he plays by the
   same rules as I do. He's never there while two people are playing.
7. Any headline that I'm handed can be set, if I can get the letters from the others.
8. At the lever I wait six seconds, and about a second at most for each line that's ahead of mine.
9. Pip's coming or going changes nobody else's line or order at the lever.

## Other rules
- The morning's first player gets MAYOR OPENS BRIDGE. Later headlines are chosen to clash with those
  of Pip and of the people who are playing. They're neither in use, even by a watcher, nor among the
  last 20 cast, as long as any others are left, and that comes before a clash.
- A name is a letter and then letters or digits, 12 at most, in any case. Pip's name is reserved.
  At the name prompt, `help` and `quit` work as they do in the room, which hears of neither. Any
  other command's word, such as `look`, is a name.
- `set` leaves a gap where a letter can't be had. It also moves a letter that's in the wrong slot of
  the same line.
- A letter that `set` could get can't be pinched, and a player can pinch once in two seconds.
- A pinch that names nobody favors a line at the lever, and then a slot where a real word results.
  A wrong letter that it pushes out of the thief's own line counts as a spare.
- A victim hears of a pinch at once, but isn't told the thief's name until the cast.
- The blame for a slot stays with whoever took its right letter, until it's put right. A gap that
  nobody caused is the owner's fault. A thief who has left is marked "since fled".
- A line with gaps can be cast, but an empty one can't. Casts are a second apart, in the order pulled.
- A player who leaves with the lever down casts nothing. The lines behind move up, so one may be cast
  sooner than was announced, but never in under six seconds.
- A player's score leaves with them.
- In `look`, a watcher's row ends with ", watching". Pip's never does, even while he naps.
- When the clock makes Pip due, he comes within a second. When a watcher's move makes two playing, the
  move is carried out first and he's then sent out. A line that he had pulled isn't cast.
- The hint that follows such a move allows for the letters that he has given back.
- Pip naps about 90 seconds after his arrival or the last person's move, whichever is later.
  Anybody's move wakes him. Clocking in doesn't, and a newcomer isn't told that he's already there.
- The server takes 250 connections. It drops one that's silent for five minutes before giving a name,
  sends a line over 256 bytes, reads nothing of a backlog for a minute, or falls 1,000 messages behind.
