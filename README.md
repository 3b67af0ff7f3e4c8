# Who Took My B

A TCP game for one hot-lead typesetting machine with 73 brass letters, of which one is a B. You're
handed a headline. Set what you can, pinch the rest from your colleagues, and pull the lever. For
six seconds you can't touch your line, and everyone else can. If you're alone, Pip the apprentice
sees to that.

    stet build
    tmp/main --listen 127.0.0.1:9000

Each player connects with a line-by-line client, such as `nc 127.0.0.1 9000`, and gives a name.

| Type | To |
|-|-|
| `set` | take what your headline needs from the machine |
| `pinch B`, `pinch B from Ann` | take a letter that the machine is out of. A spare drops into the gap |
| `pull` | cast your line in six seconds, whatever it says by then |
| `look`, or an empty line | see everyone's line and score, and what's in the machine |
| `who took my B?`, `who B` | find a letter |
| `cloth`, `cloth 1` | read the last three lines on the cloth, or three from a number |
| `plain`, `color` | turn the cloth's indigo and orange off or on. They need a 256-color terminal |
| `help`, `quit` | |

Every cast is stamped on the cloth. Without its dyes, a panel looks like this:

    |: * MAYOR OPENS FRIDGE * MAYOR OPENS FRIDGE * MAYOR OPENS FRIDGE * MA:|
    |=   ,   .^.,'          .-~~~-.           :.^.    '    ,  .-~~~-.  `':=|
    |:'  (\_(fri)_/)      .'fridgef'.      (\_(fri)_/)    . .'fridgef'.  ::|
    |='`.-)dg\|/ef(-.    /ri.-----.dg\    .-)dg\|/ef(-.   :/ri.-----.dg\, =|
    |:`(=r=FRIDGE =i=)  (ef:FRIDGE :ri)  (=r=FRIDGE =i=)  (ef:FRIDGE :ri).:|
    |=  '-)dg/|\ef(-'    \dg'-----'ef/    '-)dg/|\ef(-'   ,\dg'-----'ef/, =|
    |: . (/~(rid)~\)      '.ridgefr.'      (/~(rid)~\)    : '.ridgefr.'` ':|
    |= ` `,  'v' :          '-~~~-' `         :'v' `     .    '-~~~-',    =|
    |:PENS FRIDGE * MAYOR OPENS FRIDGE * MAYOR OPENS FRIDGE * MAYOR OPENS :|
    |= No. 1, cast by Ann.                                                =|
    |: SPLURT! Lead squirts across the floor, and Ann's boots begin to    :|
    |= smoke.                                                             =|
    |: It should have said MAYOR OPENS BRIDGE.                            :|
    |= Blame Bob, who took the B.                                         =|
    |:/\/\/\/\/\/\/\/\/\/\/\/\/\/\/\/\/\/\/\/\/\/\/\/\/\/\/\/\/\/\/\/\/\/\:|

## What's proved
- Every brass letter is in exactly one place: for each letter, those in the machine and those in
  the lines add up to the font.
- Leaving the room or casting a line puts all of its letters back in the machine.
- Nothing that a player or the clock does changes or removes a line on the cloth.
- A pinch succeeds only for a letter that the thief's line is short of, and a refused pinch moves no
  brass.
- The choice of a spare finds one whenever there are any, and one that passes the real-word check
  whenever any does.
- Only a pinch marks a slot with a thief. It marks only the slot that lost its right letter, and
  only with the thief that it was given.
- After anyone joins or leaves, Pip is there if and only if exactly one other player is.

These hold for every change that completes. A change that panics is dropped whole.

## What's only tested
- That a fair pinch is allowed, that the chosen spare lands in the gap, the real-word check itself,
  and that the cloth names the right thieves. Long random mornings check these at every step.
- That a dropped connection counts as leaving, and what happens when players act at once or stop
  reading.
- That the line on the cloth is the one that was cast, and is drawn the same for every reader.
- That every headline can be set from the font, the timing of the lever, and how Pip plays.
- A full room of 250, on real sockets.
