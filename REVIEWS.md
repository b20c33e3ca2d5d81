# Reviews

## 2027-01-06, of 4ae2bed
Two bugs, both of which turn away a small safe routine. I found no unsafe routine that's accepted, no value outside its prediction, no panic and no lost cell.

### What I tried
All of it was through a caller that isn't committed.
- 20,000 random routines with tables, extreme numbers, and reads and sets between steps, against an interpreter written in Python. Steps, commands, faults and reads all agreed, and every register and cell was within its prediction.
- 40,000 routines built to be safe, of up to six counts in cells or registers with timetables. All were accepted. Of 40,000 more, where one count may gate or limit another, 1,231 were rejected. Bug 2 comes from the shortest of those.
- Sorts, binary searches, calendars and rings by hand, and the same count in a cell and in a register. That found bug 1.
- Time: chains of 80 buffers, tangled loops of 300 instructions and a table of 525,600 entries each took at most 0.1 seconds. Setting and clearing 500,000 cells took under half a second.
- README.md's examples, from a project that adds the package. Such a project can't forge an `Accepted` or a `Routine`.

### Bugs
Listings are written as in TICKET.md. Both bugs break README.md's rule that "a count that's kept in a cell keeps its limit, if that's a remainder, a mask, a cap or a test before it's stored", and rule 6 of NOTES.md, that ordinary safe routines are accepted.

**1. A clock in a cell loses its limit if that's only tested late in the day.** The buffers have 1 and 1,440 cells. This turns a lamp on from minute 1200, and wraps at midnight:

`top: r0 = load 0 0; store 1 r0 1; if r0 < 1200 goto step; drive 0 1; if r0 != 1439 goto step; r0 = -1; step: r0 = r0 + 1; store 0 0 r0; goto top`

- Right: it's accepted, and buffer 0 is `0 to 1439`. It reads no sensor, and its one run goes 0 to 1439 and round again. The step is 1, and the limit is fixed and tested next to it. It's accepted without the `if r0 < 1200`, and with the clock in a register.
- Seen: `instruction 1 may index outside buffer 1, of size 1440: its index is any number`. Buffer 0 is `any number`, so `set_cell(0, 0, 5000)` is taken too, where it should be refused, and the machine then faults.
- It needs no `!=`. A count of warm minutes gets the same answer: `top: r0 = load 0 0; store 1 r0 1; r1 = sense 0; if r1 < 25 goto done; r0 = r0 + 1; if r0 < 1200 goto done; drive 0 1; if r0 < 1440 goto done; r0 = 0; done: store 0 0 r0; goto top`.

**2. A count in a cell loses its range if its cap is looked up by another count in a cell.** Buffers 0 and 1 have one cell each, buffer 2 is the table 1, 2, 3, 4, 5, 6, 7, and buffer 3 has 8 cells. A level goes up by 1, as far as the day's cap:

`top: r4 = load 1 0; r5 = load 2 r4; r0 = load 0 0; store 3 r0 1; r0 = r0 + 1; r0 = r0 min r5; store 0 0 r0; r4 = r4 + 1; r4 = r4 % 7; store 1 0 r4; goto top`

- Right: it's accepted, and buffer 0 is `0 to 7`. The level starts at 0, and is capped by 1 to 7 just before every store. It's accepted with either count in a register, or with the table 10, 20, 30, 40, 50, 60, 70 and 71 cells in buffer 3.
- Seen: `instruction 3 may index outside buffer 3, of size 8: its index is -2147483645 to 7`. Buffer 0 is `-2147483644 to 7`, so `set_cell(0, 0, -5000)` is taken too. The table 1, 2, 5, 8, 8, 10, 10, with 11 cells, fails alike.
- So does a limit that's itself a count. Buffer 0 has one cell, buffer 1 has one that starts at 10, and buffer 2 has 101. A wait that doubles up to 100 is rejected at instruction 2, with an index of `any number`: `top: r0 = load 0 0; r5 = load 1 0; store 2 r0 1; r1 = sense 0; if r1 < 5 goto done; r0 = r0 + 1; if r0 <= r5 goto done; r0 = 0; r5 = r5 * 2; r5 = r5 min 100; done: store 0 0 r0; store 1 0 r5; goto top`.

### For the owner to decide
These look deliberate, but I saw each one, and each could hurt a user.
- **Some harmless sets are refused.** A threshold of 40 that the routine only loads can't be set to 45, as NOTES.md asks about. A clock that steps by 10 and wraps by `% 1440` can't be put right to 725, and a gardener would hardly follow the reason: `… or what the routine may store there (0 to 1438 with bits 000000000000000000000??????????0)`.
- **README.md's `save` reads every declared cell.** For an accepted routine with no instructions and a buffer of 2^31 cells, the size in the ticket's case 5, it took 8 GiB and about 10 seconds. A controller has no way to ask for just the cells that were written.
- **README.md's `restore` takes a history that's cut short.** Given one cell of three, it leaves the other two at 0, and says nothing.
- **Some safe routines are turned away, as the notes say.** I saw that with a state in a cell that follows a cycle of 30 links in a table of 60, with a running average in a routine that declares 64 unused buffers, and with a timetable of twelve waits that compares its clock with an unclamped time.

The owner has already settled two more, which are as described: a label from another builder can send a jump to the wrong place with no error, and a command whose `drive` failed is sent again.

## 2027-01-06, a second review, of f53e3c0
Four more bugs, each of which turns away a small safe routine. The review above found its bugs in cells, and these are in registers. I found no unsafe routine that's accepted, and no panic. No code has changed since that review, so its two bugs are still open.

### What I tried
All of it was through a caller that isn't committed.
- 6,480 counts, stepped and limited in 18 ways, in a register and in a cell. Each indexes a buffer that's just large enough, directly or after some arithmetic. Also about 70 routines by hand, with calendars, vents, flags and state tables.
- The same routine written two ways: with operands swapped, with a register reused, and with an unreached instruction or an unused buffer added. Each of those can change a verdict, as below.
- 20,000 random routines with their registers renumbered, and then two of their buffers swapped. No verdict changed. In Python I followed up to 2,000 states of each of the 7,130 that were accepted, with extreme readings, and none faulted.
- Time, for shapes that a gardener might write: state machines of 60 states, up to 60 zones with timers in cells, and loops nested 15 deep. At about 300 instructions, the slowest took about 4 milliseconds each, which would be 12 seconds for 3,000.

### Bugs
Listings are written as in TICKET.md. Bugs 1 to 3 break rule 6 of NOTES.md, that ordinary safe routines are accepted, and they keep to all of README.md's list under "Safe routines that are turned away". The right ranges come from following every state of each routine in Python.

**1. A count in a register loses its limit if that comes before its step.** Buffer 0 is the table 10, 10, 20, 10, 10, 30, 5. This goes through the days of the week, from 1 to 7:

`r0 = 1; top: r1 = r0 - 1; r1 = load 0 r1; drive 0 r1; r0 = r0 % 7; r0 = r0 + 1; goto top`

- Right: it's accepted, with an index of 0 to 6. It's accepted with the day kept in a cell, and even if an unused buffer of 8 cells is declared.
- Seen: `instruction 2 may index outside buffer 0, of size 7: its index is 0 to 2147483646`. Months by `% 12` fail alike, and so does a `min` or a mask before the step.
- So does a plain loop that's tested at its top, with a step of 10. Buffer 0 has 11 cells: `top: if r0 >= 100 goto end; drive 0 r0; r0 = r0 + 10; goto top; end: r1 = r0 / 10; store 0 r1 1`. Its one run stores to cell 10, and `r0 < 100` alone keeps r0 below 110. It gets `instruction 5 may index outside buffer 0, of size 11: its index is 10 to 214748364`.

**2. A state table is turned away if the index is worked out in the state's own register.** Buffer 0 is the table 1, 0, 2, 1, 3, 2, 0, 3, which has the next state for each of four states and two inputs:

`top: r1 = sense 0; r1 = r1 & 1; r0 = r0 * 2; r0 = r0 + r1; r0 = load 0 r0; drive 0 r0; goto top`

- Right: it's accepted, with an index of 0 to 7. At `top`, r0 is 0 or a number from the table, and none of those is above 3. It's accepted with the index in r2, or with the state in a cell. NOTES.md only warns of following links for more than about 30 steps.
- Seen: `instruction 4 may index outside buffer 0, of size 8: its index is 0 to 15`. Six states fail alike, and three are accepted.

**3. A cap in a register is lost if it's the left operand, and the step is in another register.** Buffer 0 has 101 cells:

`r5 = 100; top: store 0 r0 1; r2 = r0 + 1; r0 = r5 min r2; goto top`

- Right: it's accepted, with an index of 0 to 100, as it is with `r2 min r5` or `100 min r2`. README.md says that a moving end goes to the number that the loop "caps it by".
- Seen: `instruction 1 may index outside buffer 0, of size 101: its index is any number`. A mask, `r5 & r2`, and a countdown's floor, `r5 max r2`, fail alike, and are accepted with their operands swapped.

**4. An instruction that's never reached gets a routine rejected.** Buffer 0 is the table 1, 2, 3, 4, 5, 0, 9, 9. A gardener has switched one line off by jumping over it:

`top: r0 = load 0 r0; goto on; r0 = r0 + 1; on: goto top`

- Right: it's accepted, with an index of 0 to 5, as it is without the jump and that line. NOTES.md says that "an instruction that the verifier can show is never reached is never a reason to reject a routine".
- Seen: `instruction 0 may index outside buffer 0, of size 8: its index is 0 to 2147483647`.
- The same skipped line gets bug 2's routine rejected even with its index in r2. There, `predict` says that no run gets to the line, and the routine is accepted with the jump alone.

### For the owner to decide
- **A loop over records of three cells is turned away, and README.md's list doesn't warn of it.** With 24 cells, `top: r1 = r0 + 2; r1 = load 0 r1; r0 = r0 + 3; if r0 < 24 goto top` gets `its index is 2 to 25`. Records of two or four cells are accepted. An interval and bits can't say "a multiple of 3", so I don't count it as a bug. It's accepted with `r0 < 22`, so the list could say to test against the last record's start.
