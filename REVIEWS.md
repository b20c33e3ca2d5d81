# Reviews

## 2027-01-06, of 4ae2bed
Two bugs, both of which turn away a small safe routine. I found no unsafe routine that's accepted, no value outside its prediction, no panic and no lost cell.

### What I tried
All of it was through a caller that isn't committed.
- 20,000 random routines with tables, extreme numbers, and reads and sets between steps, against an interpreter written in Python. Steps, commands, faults and reads all agreed, and every register and cell was within its prediction.
- 40,000 routines built to be safe, of up to six counts in cells or registers with timetables. All were accepted. Of 40,000 more, where one count may gate or limit another, 1,231 were rejected. Bug 2 comes from the shortest of those.
- Sorts, binary searches, calendars and rings by hand, and the same count in a cell and in a register. That found bug 1.
- Time: chains of 80 buffers, tangled loops of 300 instructions and a table of 525,600 entries each took at most 0.1 seconds. Setting and clearing 500,000 cells took under half a second.
- README.md's examples, from a project that adds the package. Such a project can't forge an `Accepted` or a `Routine`.

### Bugs
Listings are written as in TICKET.md. Both bugs break README.md's rule that "a count that's kept in a cell keeps its limit, if that's a remainder, a mask, a cap or a test before it's stored", and rule 6 of NOTES.md, that ordinary safe routines are accepted.

**1. A clock in a cell loses its limit if that's only tested late in the day.** The buffers have 1 and 1,440 cells. This turns a lamp on from minute 1200, and wraps at midnight:

`top: r0 = load 0 0; store 1 r0 1; if r0 < 1200 goto step; drive 0 1; if r0 != 1439 goto step; r0 = -1; step: r0 = r0 + 1; store 0 0 r0; goto top`

- Right: it's accepted, and buffer 0 is `0 to 1439`. It reads no sensor, and its one run goes 0 to 1439 and round again. The step is 1, and the limit is fixed and tested next to it. It's accepted without the `if r0 < 1200`, and with the clock in a register.
- Seen: `instruction 1 may index outside buffer 1, of size 1440: its index is any number`. Buffer 0 is `any number`, so `set_cell(0, 0, 5000)` is taken too, where it should be refused, and the machine then faults.
- It needs no `!=`. A count of warm minutes gets the same answer: `top: r0 = load 0 0; store 1 r0 1; r1 = sense 0; if r1 < 25 goto done; r0 = r0 + 1; if r0 < 1200 goto done; drive 0 1; if r0 < 1440 goto done; r0 = 0; done: store 0 0 r0; goto top`.

**2. A count in a cell loses its range if its cap is looked up by another count in a cell.** Buffers 0 and 1 have one cell each, buffer 2 is the table 1, 2, 3, 4, 5, 6, 7, and buffer 3 has 8 cells. A level goes up by 1, as far as the day's cap:

`top: r4 = load 1 0; r5 = load 2 r4; r0 = load 0 0; store 3 r0 1; r0 = r0 + 1; r0 = r0 min r5; store 0 0 r0; r4 = r4 + 1; r4 = r4 % 7; store 1 0 r4; goto top`

- Right: it's accepted, and buffer 0 is `0 to 7`. The level starts at 0, and is capped by 1 to 7 just before every store. It's accepted with either count in a register, or with the table 10, 20, 30, 40, 50, 60, 70 and 71 cells in buffer 3.
- Seen: `instruction 3 may index outside buffer 3, of size 8: its index is -2147483645 to 7`. Buffer 0 is `-2147483644 to 7`, so `set_cell(0, 0, -5000)` is taken too. The table 1, 2, 5, 8, 8, 10, 10, with 11 cells, fails alike.
- So does a limit that's itself a count. Buffer 0 has one cell, buffer 1 has one that starts at 10, and buffer 2 has 101. A wait that doubles up to 100 is rejected at instruction 2, with an index of `any number`: `top: r0 = load 0 0; r5 = load 1 0; store 2 r0 1; r1 = sense 0; if r1 < 5 goto done; r0 = r0 + 1; if r0 <= r5 goto done; r0 = 0; r5 = r5 * 2; r5 = r5 min 100; done: store 0 0 r0; store 1 0 r5; goto top`.

### For the owner to decide
These look deliberate, but I saw each one, and each could hurt a user.
- **Some harmless sets are refused.** A threshold of 40 that the routine only loads can't be set to 45, as NOTES.md asks about. A clock that steps by 10 and wraps by `% 1440` can't be put right to 725, and a gardener would hardly follow the reason: `… or what the routine may store there (0 to 1438 with bits 000000000000000000000??????????0)`.
- **README.md's `save` reads every declared cell.** For an accepted routine with no instructions and a buffer of 2^31 cells, the size in the ticket's case 5, it took 8 GiB and about 10 seconds. A controller has no way to ask for just the cells that were written.
- **README.md's `restore` takes a history that's cut short.** Given one cell of three, it leaves the other two at 0, and says nothing.
- **Some safe routines are turned away, as the notes say.** I saw that with a state in a cell that follows a cycle of 30 links in a table of 60, with a running average in a routine that declares 64 unused buffers, and with a timetable of twelve waits that compares its clock with an unclamped time.

The owner has already settled two more, which are as described: a label from another builder can send a jump to the wrong place with no error, and a command whose `drive` failed is sent again.
