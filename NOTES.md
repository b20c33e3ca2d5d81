# Notes

## Open questions about the spec
None.

## Rules that must always hold
1. An accepted routine never indexes outside a buffer or divides by zero, whatever the sensors report.
2. Every number that a register or a cell holds in a real run is within what was predicted for that register or that buffer, even when arithmetic wraps. So one that's predicted not to be zero never is.
3. The verifier always answers. No upload makes it loop forever or crash.
4. A rejection names an instruction that couldn't be proved safe, with the ranges that were known there.
5. Ordinary safe routines are accepted, and a few thousand of them, of a few hundred instructions each, are checked in seconds. Dividing by a register that's known not to be zero, as README.md defines that, is never a reason to reject one.
6. `run` never goes past a command until `drive` has taken it without failing.
7. A table's cells never change, and each new machine begins with the starting numbers.
8. A set changes that one cell and nothing else, and a refused one changes nothing. Every rule here holds whatever the controller sets.
9. A number that was read from a cell can always be set in that cell of any machine for the same routine.
10. No routine that an earlier version accepted is turned away, since gardeners' routines are in use. That comes before tight predictions.

## Other rules
- An instruction that the verifier can show is never reached is never a reason to reject a routine.
- A store that may be reached counts toward its buffer even if its index is always outside it.
- Nothing is reached by way of a load whose index can pick no cell, unless something may be stored in that buffer.
- A buffer may have from 0 to 2^31 cells, which is all that an index can reach. A table with a longer list than that has more starting numbers than cells.
- Of several flawed declarations, the first is reported. `finish` reports it before a mistake with a label too.
- A label that's never jumped to needn't be placed.
- Instructions, buffers and labels are numbered from 0 in messages.
- Sensor and actuator numbers, and the levels that are driven, aren't checked. They're the controller's business.
- A fault leaves the machine at the faulty instruction, and a step of a machine that has stopped does nothing.
- A read or a set reports a buffer that doesn't exist first, then an index that's outside it, and only then a number that's refused.
