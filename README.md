# Who Took My B

A TCP game for one hot-lead typesetting machine with 73 brass letters, of which one is a B. You're
handed a headline. Set what you can, pinch the rest from your colleagues, and pull the lever. For
six seconds you can't touch your line, and everyone else can. If nobody else is playing, Pip the
apprentice sees to that.

    stet build
    tmp/main --listen 127.0.0.1:9000

Each player connects with a line-by-line client, such as `nc 127.0.0.1 9000`, and gives a name.

| Type | To |
|-|-|
| `set` | take what your headline needs from the machine |
| `pinch B`, `pinch B from Ann` | take a letter that the machine is out of. A spare drops into the gap |
| `pull` | cast your line in six seconds, whatever it says by then |
| `spike` | tip your letters back into the machine, and get another headline |
| `stand` | give up your stool or your place on the bench, and go to the gallery |
| `sit` | leave the gallery for a free stool, or the back of the bench |
| `look`, or an empty line | see everyone's line or place, their score, who's watching, and what's in the machine |
| `who took my B?`, `who B` | find a letter |
| `cloth`, `cloth 1` | read the last three lines on the cloth, or three from a number |
| `plain`, `color` | turn the cloth's indigo and orange off or on. They need a 256-color terminal |
| `help`, `quit` | |

You can spike any line of yours that isn't at the lever, as often as you like. You keep your stool,
nothing is cast, and nobody scores or is blamed for that line. The new headline is never the one just
spiked, though that may come round again. Hot fingers stay hot, and you're still to blame for what
you pinched. Pip never spikes.

You're *playing* for 60 seconds after you take a stool, and after each `set`, `pinch`, `pull` or `spike`
that's carried out, for as long as you stay on it. Otherwise you're *watching*. A watcher on a stool
keeps their score and place at the lever, hears all the news, and can be robbed. Pip is in the room
whenever someone is, in any place, and at most one person is playing.

Every cast is stamped on the cloth. Without its dyes, a panel looks like this:

    |: * MAYOR OPENS FRIDGE * MAYOR OPENS FRIDGE * MAYOR OPENS FRIDGE * MA:|
    |=   ,   .^.,'          .-~~~-.           :.^.    '    ,  .-~~~-.  `':=|
    |:'  (\_(fri)_/)      .'fridgef'.      (\_(fri)_/)    . .'fridgef'.  ::|
    |='`.-)dg\|/ef(-.    /ri.-----.dg\    .-)dg\|/ef(-.   :/ri.-----.dg\, =|
    |:`(=r=FRIDGE =i=)  (ef:FRIDGE :ri)  (=r=FRIDGE =i=)  (ef:FRIDGE :ri).:|
    |=  '-)dg/|\ef(-'    \dg'-----'ef/    '-)dg/|\ef(-'   ,\dg'-----'ef/, =|
    |: . (/~(rid)~\)      '.ridgefr.'      (/~(rid)~\)    : '.ridgefr.'` ':|
    |= ` `,  'v' :          '-~~~-' `         :'v' `     .    '-~~~-',    =|
    |:PENS FRIDGE * MAYOR OPENS FRIDGE * MAYOR OPENS FRIDGE * MAYOR OPENS :|
    |= No. 1, cast by Ann.                                                =|
    |: SPLURT! Lead squirts across the floor, and Ann's boots begin to    :|
    |= smoke.                                                             =|
    |: It should have said MAYOR OPENS BRIDGE.                            :|
    |= Blame Bob, who took the B.                                         =|
    |:/\/\/\/\/\/\/\/\/\/\/\/\/\/\/\/\/\/\/\/\/\/\/\/\/\/\/\/\/\/\/\/\/\/\:|

## Taking turns
There are three *stools*, and only a person on one has a headline and a line. Pip needs none. A
newcomer takes a free stool, or else waits on the *bench*, and a stool that comes free goes at once to
the first who's waiting. `stand` takes you to the *gallery*, unless you're at the lever, and `sit`
brings you back as a newcomer would come. Whoever leaves a stool tips their letters back into the
machine. Off a stool you keep your name and score and hear all the news, and every command works but
`set`, `pinch`, `pull` and `spike`.

Your *turn* begins when you take a stool. While the bench is empty, everyone keeps their stool, and a
cast or a spike begins a new turn. While someone is on it:
1. When your line is cast, you go to the back of the bench, or to the gallery if you're watching.
2. A watcher who isn't at the lever goes to the gallery within a second. Whoever has watched longest
   goes first, and no more go than are needed.
3. Once your turn has lasted 75 seconds, you're warned that you have 15 more, unless you're at the
   lever. If the bench empties, the warning lapses, and a later wait needs a new one. A caster who
   swaps places with the only one waiting doesn't empty it.
4. If someone is still waiting 15 seconds after your warning, the editor pulls your lever, taking the
   oldest turn first. That isn't a move of yours. If your line is empty, you go to the gallery instead.
5. A spike gives you a new headline, but leaves your 90 seconds, and any warning, running.

So once you're first on the bench, you wait 100 seconds at most.

## Limits
- The server is for people who trust each other, and shouldn't be opened to strangers. It has no
  limit for each address, so one machine can take all 250 places or flood the room with news.
- One run of the server is one morning, and begins with a blank cloth. The cloth stays in memory,
  and grows by about 20 MB a day if a line is cast every second.
- A crowd gets no more brass. There are 73 letters and one B, which is why it takes turns.
- Someone who only watches isn't company, so they don't keep Pip away.
- The word list, src/words.txt, is handmade, so that nothing rude is favored. It has the headlines'
  words and their near neighbors. A word that it lacks isn't a real word to the machine.
- The list of *barred* words, src/barred.txt, is handmade too. It has slurs and obscenities, above all
  those within two letters of a headline's word. A spare is *ruled out* if it would make one, at once
  or when other slots of that word were put right. If every spare is, the gap stays empty. A rude word
  that the list lacks can still appear, and so can one that's only part of a word, or a player's name.

## What's proved
The proofs are about the game's rules. The connections, that a typed command or the clock reaches the
right rule, and the words and pictures that a player is sent are only tested.

A *move* is a `set`, `pinch`, `pull` or `spike`. A *slot* is the place for one letter in a line. The
clock *ticks* four times a second. The rules for a move say what the move itself does. If it leaves
two people playing, Pip is then sent out: his letters go back in the machine, and his score is lost.

The brass:
- Every brass letter is in exactly one place: for each letter, those in the machine and those in
  the lines add up to what the machine began with.
- Leaving the room, standing up or casting a line puts all of its letters back in the machine. None
  of those changes another person's line, except to give one to the first on the bench. Nor does an
  arrival or a `sit`.
- After `set`, a line is short only of letters that would have to be pinched. No slot that was
  right goes wrong, and no other line changes.
- No line ever has a barred word, unless its headline has that word there. So none is cast either.
  That no headline has one is only tested.

A pinch:
- From a stool, it's allowed exactly when it's fair: the thief isn't at the lever, their fingers have
  cooled, their line is short of the letter, `set` couldn't get it, and a colleague has it (the one
  that they name, if any). A refused pinch moves no brass.
- The thief gets the letter in a slot that needed it, the victim loses it from one slot, and no
  other slot's letter changes.
- The victim's gap gets a spare that isn't ruled out, and stays empty only if there's none. If any such
  spare would make a word that's in the word list, it gets one that does.
- If several colleagues could be robbed and any of them is at the lever, one at the lever is chosen.

A spike:
- You can spike whenever you're on a stool and not at the lever, and at no other time.
- All your letters go back in the machine. You keep your stool, and get an empty line on which nobody
  is blamed. Your 90 seconds start again if the bench is empty, and otherwise run on.
- It changes no other person's line or the blame that's marked on it, no person's score or hot fingers,
  and nothing on the cloth.
- Pip never chooses to spike.

Blame:
- A slot is marked with a thief's name, even Pip's, only when that thief takes its right letter. It
  stays marked until it's put right or its line's letters go back in the machine.
- A cast blames each thief for just the missing letters that are marked with their name, and the owner
  for the rest. Each letter is counted once.
- A newcomer isn't taken for a thief who had their name. That thief is recorded as having fled.
- A cast names Pip once at most, however often he has come and gone, and as having fled just if he's out.

The cloth:
- A pull puts a line at the back of the queue to be cast. It keeps its place until it's cast or
  its owner leaves the room, however people change places. A line that has left holds nobody up.
- The cloth gains a line at a tick of the clock if the first in the queue was pulled at least six
  seconds ago and the last cast was at least a second ago, and at no other time. It's that line, and
  it reads as it did at that moment.
- Nothing that a player or the clock does changes or removes a line on the cloth.
- The lines that are fetched for `cloth` are the right ones, in order.

Taking turns:
- At most three people have lines, and no stool is free while anyone waits. Nobody is on the bench
  twice, or on it with a line, and no move is carried out for someone with no line.
- Stools go to the bench in order. People join it only at the back, and leave it only for a stool, by
  standing or by leaving the room. Nobody else gets a stool ahead of them.
- `sit` always works from the gallery, and `stand` from the bench, or from a stool if you're not at the
  lever. Otherwise they change nothing.
- If a person's line is cast while anyone waits, the first on the bench gets a stool. The line's owner
  goes to the back of the bench if they're playing, and otherwise to the gallery.
- The editor pulls your lever only if you're *out of time*: someone is waiting, your 90 seconds have
  run, and you were warned at least 15 seconds ago.
- A warning counts only from the tick whose news included it. It ends when you leave your stool, and
  doesn't outlast a change that leaves the bench empty.
- You're warned only if someone is waiting, your turn has lasted 75 seconds and you're not at the lever.
  After each tick, all such people have been warned.
- After each tick of the clock, if anyone is waiting, each person on a stool is either at the lever, or
  is playing and isn't out of time. While anyone is waiting, no move starts their 90 seconds again or
  changes a warning.
- Apart from your own cast, your stool is taken only if someone is waiting and you're not at the lever.
  Even then, you have to be watching, or else out of time with an empty line.

The room:
- Every line belongs to someone in the room. News is kept for each person there, and for nobody else.
- A person's 60 seconds of playing start again when they take a stool or a move of theirs is carried
  out, and at no other time.
- After each arrival, departure and tick of the clock, and each move, `sit` or `stand` that's carried
  out, Pip is there if and only if some person is and at most one is playing.
- Calling him in or sending him out changes nobody else's line, score or order at the lever.
- A departure, a person's move and a cast can't *panic*, or stop on an internal error, unless a count
  overflows, memory runs out or Stet's library is at fault.

## What's checked as it runs
- That Pip chooses a legal move, and that a move comes from a person who is in the room. If not,
  the change panics. Any change that panics is dropped whole.

## What's only tested
- That each typed command, including `sit` and `stand`, reaches its rule, and that a pinch warms the
  fingers for two seconds.
- That the news of a pinch doesn't name the thief. The proof about this leaves out the name that's
  marked on the victim's line. It's no secret, though: `look` and `who` show where a letter is now.
- That a connection that ends, in whatever way, counts as leaving.
- Who is dropped: a caller with no name, an overlong line, and a player who stops reading or would
  miss a message, but never one who only watches.
- That news reaches each player in order, and what happens when players act at once.
- That a panel shows its cast line, its number and who's to blame, and is the same for every reader,
  however late.
- That a pinch favors the slot where a real word results, how a headline is split into words, and
  what's in the two lists of words.
- Which headlines are dealt, that they nearly always clash, and that each can be set from the 73 letters.
- That a spike never brings the same headline and doesn't count it as cast, and what the room hears of it.
- That the first on the bench waits 100 seconds at most, the order in which watchers go and the editor
  pulls, that no more go than are needed, and that nobody keeps a stool for over 100 seconds while
  others wait. A plain model of the places checks these.
- That a warning is given just once in a wait, and runs on while the bench changes hands.
- That a player hears that a letter is back just when the machine has gained it, and only once.
- That people are told their numbers and why they were moved, and get no hints off a stool.
- That the clock ticks on time, the wait that's announced at a pull, and the scores.
- How Pip plays and naps, that his coming and going are announced, and where `look` shows people, and who as
  watching.
- `help` and `quit` at the name prompt.
- A full room of 250, on real sockets.
