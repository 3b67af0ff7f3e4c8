# Notes

## Open questions
- **Should the cloth outlast the server?** The spec speaks of "the morning's disasters" and never of
  saving. So one run of the server is one morning, and a restart begins with a blank bolt.
- **Should a crowd get more brass?** The spec has one machine with too few letters, so the supply is
  fixed. It suits one to five players. A larger crowd can play, but mostly has gaps.

## Rules that must always hold
1. Every brass letter is in exactly one place: the machine, or one slot of one line.
2. When I cast my line or leave, however I leave, all its letters go back in the machine.
3. A cast line never changes, and a latecomer reads the same cloth as those who were there.
4. Nobody can pinch a letter that they don't need. The gap gets a spare if the machine has any, and
   one that makes a real word if any does.
5. I'm never blamed for a letter that I didn't take.
6. If I'm alone I have the apprentice for company, and he plays by the same rules as I do.
7. Any headline that I'm handed can be set, if I can get the letters from the others.
