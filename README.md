# Who Took My B

A TCP game for one hot-lead typesetting machine with 73 brass letters, of which one is a B. You're
handed a headline. Set what you can, pinch the rest from your colleagues, and pull the lever. For
six seconds you can't touch your line, and everyone else can. If nobody else is playing, Pip the
apprentice sees to that.

    stet build
    tmp/main --listen 127.0.0.1:9000

Each player connects with a line-by-line client, such as `nc 127.0.0.1 9000`, and gives a name.

| Type | To |
|-|-|
| `set` | take what your headline needs from the machine |
| `pinch B`, `pinch B from Ann` | take a letter that the machine is out of. A spare drops into the gap |
| `pull` | cast your line in six seconds, whatever it says by then |
| `look`, or an empty line | see everyone's line and score, who's watching, and what's in the machine |
| `who took my B?`, `who B` | find a letter |
| `cloth`, `cloth 1` | read the last three lines on the cloth, or three from a number |
| `plain`, `color` | turn the cloth's indigo and orange off or on. They need a 256-color terminal |
| `help`, `quit` | |

You're *playing* for 60 seconds after you clock in, and after each `set`, `pinch` or `pull` that's
carried out. Otherwise you're *watching*. A watcher keeps their line, score and place at the lever,
hears all the news, and can be robbed. Pip is in the room whenever someone is and at most one person
is playing.

Every cast is stamped on the cloth. Without its dyes, a panel looks like this:

    |: * MAYOR OPENS FRIDGE * MAYOR OPENS FRIDGE * MAYOR OPENS FRIDGE * MA:|
    |=   ,   .^.,'          .-~~~-.           :.^.    '    ,  .-~~~-.  `':=|
    |:'  (\_(fri)_/)      .'fridgef'.      (\_(fri)_/)    . .'fridgef'.  ::|
    |='`.-)dg\|/ef(-.    /ri.-----.dg\    .-)dg\|/ef(-.   :/ri.-----.dg\, =|
    |:`(=r=FRIDGE =i=)  (ef:FRIDGE :ri)  (=r=FRIDGE =i=)  (ef:FRIDGE :ri).:|
    |=  '-)dg/|\ef(-'    \dg'-----'ef/    '-)dg/|\ef(-'   ,\dg'-----'ef/, =|
    |: . (/~(rid)~\)      '.ridgefr.'      (/~(rid)~\)    : '.ridgefr.'` ':|
    |= ` `,  'v' :          '-~~~-' `         :'v' `     .    '-~~~-',    =|
    |:PENS FRIDGE * MAYOR OPENS FRIDGE * MAYOR OPENS FRIDGE * MAYOR OPENS :|
    |= No. 1, cast by Ann.                                                =|
    |: SPLURT! Lead squirts across the floor, and Ann's boots begin to    :|
    |= smoke.                                                             =|
    |: It should have said MAYOR OPENS BRIDGE.                            :|
    |= Blame Bob, who took the B.                                         =|
    |:/\/\/\/\/\/\/\/\/\/\/\/\/\/\/\/\/\/\/\/\/\/\/\/\/\/\/\/\/\/\/\/\/\/\:|

## Limits
- The server is for people who trust each other, and shouldn't be opened to strangers. It has no
  limit for each address, so one machine can take all 250 places or flood the room with news.
- One run of the server is one morning, and begins with a blank cloth. The cloth stays in memory,
  and grows by about 20 MB a day if a line is cast every second.
- A crowd gets no more brass. There are 73 letters and one B, which suits one to five players.
- Someone who only watches isn't company, so they don't keep Pip away.
- The word list, src/words.txt, is handmade, so that nothing rude is favored. It has the headlines'
  words and their near neighbors. A word that it lacks isn't a real word to the machine.

## What's proved
The brass:
- Every brass letter is in exactly one place: for each letter, those in the machine and those in
  the lines add up to the font.
- Leaving the room or casting a line puts all of its letters back in the machine. Neither changes
  another player's line, Pip's aside, and nor does an arrival.
- After `set`, a line is short only of letters that would have to be pinched. No slot that was
  right goes wrong, and no other line changes.

A pinch:
- It's allowed exactly when it's fair: the thief isn't at the lever, their fingers have cooled, their
  line is short of the letter, `set` couldn't get it, and a colleague has it (the one that they
  name, if any). A refused pinch moves no brass.
- The thief gets the letter in a slot that needed it, the victim loses it from one slot, and no
  other slot's letter changes.
- That gap gets a spare unless the machine is empty. It makes a word in the word list if any spare
  that's left would have.
- The choice of a victim falls on a line at the lever, if one of those that could be chosen is.
- What anyone but the thief is told of a pinch doesn't depend on who the thief is. It's no secret,
  though: `look` and `who` show where a letter is now.

Blame:
- A slot is only ever marked with the player whose move has just taken its right letter, or on a
  tick of the clock, with Pip. It stays marked until it's put right or its line is broken up.
- A stamp blames each thief for just the missing letters that are marked with them, and the owner
  for the rest. Each is counted once.
- A newcomer isn't taken for a thief who had their name, and that thief is stamped as fled.

The cloth:
- A pull puts a line at the back of the queue for the mold. It keeps its place until it's cast or
  its owner leaves, and a line that has left holds nobody up.
- The cloth gains a line at a tick of the clock if the first in the queue was pulled at least six
  seconds ago and the last cast was at least a second ago, and at no other time. It's that line, and
  it reads as it did at that moment.
- Nothing that a player or the clock does changes or removes a line on the cloth.
- The stretch that's fetched for `cloth` has the right lines, in order.

The room:
- After every change, the players and the lines belong to the same people, and so do the outboxes,
  but for Pip.
- A person's 60 seconds of playing start again when they clock in or a move of theirs is carried
  out, and at no other time.
- After each arrival, departure, move that's carried out and tick of the clock, Pip is there if and
  only if some person is and at most one is playing. That assumes that the clock never runs backward.
- Calling him in or sending him out changes nobody else's line, score or order at the lever.
- A departure, a player's move and a cast can't panic, unless a count overflows, memory runs out or
  the library's `Table` is at fault. A change that did panic would be dropped whole.

The proofs stop at the shared state, in src/state.stet. They don't cover the connections, or the
words and pictures that a player is sent, apart from the news of a pinch.

## What's checked as it runs
- That Pip chooses a legal move, and that a move comes from a person who is in the room. If not,
  the change panics and is dropped.

## What's only tested
- That a typed command becomes the right move, that each move reaches its rule, and that a pinch
  warms the fingers for two seconds.
- That a connection that ends, in whatever way, counts as leaving.
- Who is dropped: a caller with no name, an overlong line, and a player who stops reading or would
  miss a message, but never one who only watches.
- That news reaches each player in order, and what happens when players act at once.
- That a panel shows its stamp's line, number and culprits, and is the same for every reader,
  however late.
- That a pinch favors the slot where a real word results, how a headline is split into words, and
  what's in the word list.
- Which headlines are dealt, that they nearly always clash, and that each can be set from the font.
- That the clock ticks on time, the wait that's announced at a pull, and the scores.
- How Pip plays and naps, that his coming and going are announced, and who `look` shows as watching.
- `help` and `quit` at the name prompt.
- A full room of 250, on real sockets.
