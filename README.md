# Who Took My B

This is the server for a small game that friends play in their terminals. You all share one hot-lead
typesetting machine with 73 brass letters, of which just one is a B. You're handed a headline, so you
set what you can, pinch the rest from your colleagues, and pull the lever. For six seconds you can't
touch your line, and everyone else can. Whatever it says by then is stamped on a long cloth, along with
who's to blame.

## Starting it

    stet build
    tmp/main --listen 127.0.0.1:9000

Each player then connects with a line-by-line client, such as `nc 127.0.0.1 9000`, and gives a name.
The server exits with 2 if it's given no `--listen`, and with 1 if the port is taken.

## A first game
Open two terminals on a new server. This is Ann's. She types the lines that begin with `>`, without the
`>`, and the notes in brackets say what Bob does in the other terminal.

    WHO TOOK MY B
    The composing room of the Morning Bugle. One machine, too few letters.
    What's your name?
    > Ann
    Morning, Ann. Here's how we do things:
    [The list of commands follows.]
    Pip the apprentice sidles in to keep you company. Count your letters.
    The editor hands you a headline: MAYOR OPENS BRIDGE
    Type: set
    [Bob connects and gives his name. If his headline has no B, he types `spike` until it has.]
    Bob clocks in.
    Pip is sent out for buns, and made to empty his pockets first.
    > plain
    You'll see the cloth in plain text.
    > set
    Clatter, clatter.
      Wanted:  MAYOR OPENS BRIDGE
      Reads:   MAYOR OPENS BRIDGE
    Every letter is in place. Type: pull
    > pull
    You haul on the lever. The lead is ready in 6 seconds. Hold on to your letters.
    [Bob types `pinch B` within those six seconds.]
    Clink. Who took your B?
      Wanted:  MAYOR OPENS BRIDGE
      Reads:   MAYOR OPENS FRIDGE
    And the lever is already down.

    KA-CHUNK! Ann casts: MAYOR OPENS FRIDGE
    |: * MAYOR OPENS FRIDGE * MAYOR OPENS FRIDGE * MAYOR OPENS FRIDGE * MA:|
    |= `  ,  /^\.    :     ,#=#=#=#    ,      '/^\        .   #=#=#=#:    =|
    |:  ,` //fri\\     `  ##f:r:i:d##    `  ,//fri\\      : ##f:r:i:d##   :|
    |=  .//dg:::ef\\ ,   #g:+-----+:e# ,   //dg:::ef\\     #g:+-----+:e#  =|
    |: <<<:FRIDGE :>>> `#:f|FRIDGE |r:#: <<<:FRIDGE :>>>  #:f|FRIDGE |r:# :|
    |=.  \\ri:::dg//     #i:+-----+:d#     \\ri:::dg//   . #i:+-----+:d#  =|
    |:    .\\efr//      . ##g:e:f:r##        \\efr//       `##g:e:f:r## ,.:|
    |='   :  \v/       .  , #=#=#=#:        , ,\v/          ' #=#=#=#.,   =|
    |:PENS FRIDGE * MAYOR OPENS FRIDGE * MAYOR OPENS FRIDGE * MAYOR OPENS :|
    |= No. 1, cast by Ann.                                                =|
    |: GLOOP! Lead squirts down Ann's apron and solders one boot to the   :|
    |= floor.                                                             =|
    |: It should have said MAYOR OPENS BRIDGE.                            :|
    |= Blame Bob, who took the B.                                         =|
    |:/\/\/\/\/\/\/\/\/\/\/\/\/\/\/\/\/\/\/\/\/\/\/\/\/\/\/\/\/\/\/\/\/\/\:|

    The editor hands you a headline: POET READS NEW BOOK
    Type: set

The morning's first headline is always MAYOR OPENS BRIDGE. The other headlines, the pattern and the
mishap vary, and Ann also hears of any spike of Bob's. If you're slow, Pip may cast a line before Bob
comes, and he comes back if either player goes a minute without a move.

## How to play

| Type | To |
|-|-|
| `set` | take what your headline needs from the machine |
| `pinch B`, `pinch B from Ann` | take a letter that the machine is out of, once in two seconds. A spare drops into the gap |
| `pull`, `cast` | cast your line in six seconds, whatever it says by then |
| `spike` | tip your letters back and get another headline, unless you're at the lever |
| `stand` | give up your stool or your place on the bench, unless you're at the lever |
| `sit` | leave the gallery for a free stool, or the back of the bench |
| `look`, or an empty line | see everyone's line or place, their score, and what's in the machine |
| `who took my B?`, `who B` | find a letter |
| `cloth`, `cloth 1` | read the last three lines on the cloth, or three from a number |
| `plain`, `color` | turn the cloth's indigo and orange off or on. They need a 256-color terminal |
| `help`, `quit` | list the commands, or leave |

The first four are *moves*. You're *playing* for 60 seconds after you take a stool or make a move that's
carried out, for as long as you stay on the stool. Otherwise you're *watching*, though you can still be
robbed. Pip, the light-fingered apprentice, is there whenever someone is and at most one person is playing.

There are three *stools*, and only a person on one has a line and can make moves. Newcomers take a free
stool or wait on the *bench*, and those who stand go to the *gallery*. Everyone hears the news.

Your *turn* begins when you take a stool. While the bench is empty you keep the stool, and each cast or
spike begins a new turn. While someone is waiting, these rules keep the stools moving:
- When your line is cast, you go to the back of the bench, or to the gallery if you're watching.
- A watcher who isn't at the lever is sent to the gallery.
- Once your turn has lasted 75 seconds, you're warned that you have 15 more, and a spike won't add any.
  The editor then pulls your lever, or sends you to the gallery if your line is empty.

NOTES.md has the finer points.

## Limits
- The server is for people who trust each other, and shouldn't be opened to strangers. It has no
  limit for each address, so one machine can take all 250 places or flood the room with news.
- One run of the server is one morning, and begins with a blank cloth. The cloth stays in memory,
  and grows by about 20 MB a day if a line is cast every second.
- A crowd gets no more brass. There are 73 letters and one B, which is why it takes turns.
- Someone who only watches isn't company, so they don't keep Pip away.
- The word list, src/words.txt, is handmade, so that nothing rude is favored. It has the headlines'
  words and their near neighbors. A word that it lacks isn't a real word to the machine.
- The list of *barred* words, src/barred.txt, is handmade too. It has slurs and obscenities, above all
  those within two letters of a headline's word. A spare is *ruled out* if it would make one, at once
  or when other letters of that word were put right. If every spare is, the gap stays empty. A rude word
  that the list lacks can still appear, and so can one that's only part of a word, or a player's name.

## What's proved
These hold for the game's rules, whatever the players do:
- Every brass letter is in exactly one place. Your letters go back in the machine when your line is cast
  or spiked, and when you stand up or leave.
- You can pinch a letter just when you need it, `set` can't get it, a colleague has it (the one that you
  name, if any), your fingers have cooled and you aren't at the lever. The gap gets a spare unless all
  are ruled out, and one that makes a listed word if any of the rest would.
- No line shows a barred word, unless its headline has that word.
- No move but a pinch changes another person's line, and a spike changes no person's score.
- A cast blames a thief for just the missing letters that they took, and the line's owner for the rest.
- Lines are cast in the order pulled, and never in under six seconds. The cloth gets the line as it stands
  at the cast, and that never changes.
- At most three people have lines, no stool is free while anyone waits, and the bench is served in order.
- The editor calls time only if someone is waiting, your turn has lasted 90 seconds, and you were warned
  at least 15 seconds before.
- Each change to the room leaves Pip in it just if someone is there and at most one person is playing.
  His coming and going change nobody else's line, score or order at the lever.

That Pip's moves are legal is checked as he makes them.

## What's only tested
- The proofs stop at the rules. Tests cover the connections and who is dropped, that each command and
  the clock reach the right rule on time, and what happens when players act at once.
- All that a player is sent is only tested, including the panels, the hints, and that a victim isn't told
  the thief's name.
- So are the scores, the two seconds between pinches, how Pip plays, and what's in the two word lists.
- Tests check that each headline can be set, has no barred word and nearly always clashes with another.
- A plain model of the stools checks who makes way first, and that the first on the bench waits 100
  seconds at most.
- A script fills the room with 250 players, on real sockets.
