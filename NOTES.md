# Notes

## Open questions about the spec
None.

## Rules that must always hold
1. An accepted routine never indexes outside a buffer, whatever the sensors report.
2. An accepted routine never divides by zero, whatever the sensors report.
3. Every value that a register takes in a real run is within what the verifier predicted, even when arithmetic wraps or the value was loaded. So one that's predicted not to be zero never is.
4. The verifier always answers. No upload makes it loop forever or crash.
5. A rejection names an instruction that couldn't be proved safe, with the ranges that were known there.
6. Ordinary safe routines are accepted, and a few thousand of them, of a few hundred instructions each, are checked in seconds. Dividing by a register that's known not to be zero, as README.md defines that, is never a reason to reject one.
7. `run` never goes past a command until `drive` has taken it without failing.
8. Every number that a cell holds in a real run is within what's predicted for its buffer.
9. A table's cells never change, and each new machine begins with the starting numbers.
10. No routine that an earlier version accepted is turned away. That comes before tight predictions.
11. A set changes that one cell and nothing else, and a refused one changes nothing. Every rule above holds whatever the controller sets.
12. A number that was read from a cell can always be set in that cell of any machine for the same routine.

## Other rules
- An instruction that the verifier can show is never reached is never a reason to reject a routine.
- A register doesn't come to skip 0 by being equal to one that does, or by sharing bits with a mask.
- A buffer may have from 0 to 2^31 cells, which is all that an index can reach. The interpreter only keeps the cells that were written. A table with a longer list than that has more starting numbers than cells.
- Of several flawed declarations, the first is reported. `finish` reports it before a mistake with a label too.
- A store that may be reached counts toward its buffer even if its index is always outside it.
- Nothing is reached by way of a load whose index can pick no cell, unless something may be stored in that buffer.
- A register that follows a table's links for more than about 30 steps, or a state in a cell that does for more than about 20, may be widened past the links that it really takes.
- Declaring dozens of buffers of different sizes, even unused ones, can get a safe loop with no limit of its own turned away, such as a running average, since widening spends a round on each size.
- Sensor and actuator numbers, and the levels that are driven, aren't checked. They're the controller's business.
- Instructions, buffers and labels are numbered from 0 in messages.
- A read or a set reports a buffer that doesn't exist first, then an index that's outside it, and only then a number that's refused.
- A label that's never jumped to needn't be placed.
- A fault leaves the machine at the faulty instruction, and a step of a machine that has stopped does nothing.
