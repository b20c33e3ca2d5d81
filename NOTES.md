# Notes

## Open questions about the spec
None.

## Rules that must always hold
1. An accepted routine never indexes outside a buffer, whatever the sensors report.
2. An accepted routine never divides by zero, whatever the sensors report.
3. Every value that a register takes in a real run is within what the verifier predicted, even when arithmetic wraps. So one that's predicted not to be zero never is.
4. The verifier always answers. No upload makes it loop forever or crash.
5. A rejection names an instruction that couldn't be proved safe, with the ranges that were known there.
6. Ordinary safe routines are accepted, and a few thousand of them, of a few hundred instructions each, are checked in seconds. Dividing by a register that's known not to be zero, as README.md defines that, is never a reason to reject one.
7. `run` never goes past a command until `drive` has taken it without failing.

## Other rules
- An instruction that the verifier can show is never reached is never a reason to reject a routine.
- A register doesn't come to skip 0 by being equal to one that does, or by sharing bits with a mask.
- A buffer may have from 0 to 2^31 cells, which is all that an index can reach. The interpreter only keeps the cells that were written.
- Declaring dozens of buffers of different sizes, even unused ones, can get a safe loop turned away, since widening spends a round on each size.
- Sensor and actuator numbers, and the levels that are driven, aren't checked. They're the controller's business.
- Instructions, buffers and labels are numbered from 0 in messages.
- A label that's never jumped to needn't be placed.
- A fault leaves the machine at the faulty instruction, and a step of a machine that has stopped does nothing.
