# Notes

## Open questions about the spec
- **May a routine run forever?** The spec only says that the *analysis* ends. Control routines often loop for good, so an endless one is accepted if it's safe, and a controller decides how many steps to give it.
- **What may a sensor report?** "Whatever the sensors report" is taken to mean any 32-bit number, and a different one at each reading. A sensor can't be given a range, so a routine has to test or clamp what it reads.
- **Should the package limit what an upload may cost?** Today the controller has to. A crafted upload can take seconds to verify, and an accepted one of three instructions can fill the memory as it runs. README.md has the figures. A limit would turn away some safe routines.
- **How many safe routines may be turned away?** Those in README.md's list are.
- **Should a label or a buffer from another builder always be refused?** Today it's taken for this builder's own of the same number, if there is one. The routine is still safe, but it may jump to the wrong place or read the wrong buffer.

## Rules that must always hold
1. An accepted routine never indexes outside a buffer, whatever the sensors report.
2. An accepted routine never divides by zero, whatever the sensors report.
3. Every value that a register takes in a real run is within what the verifier predicted, even when arithmetic wraps. So one that's predicted not to be zero never is.
4. The verifier always answers. No upload makes it loop forever or crash.
5. A rejection names an instruction that couldn't be proved safe, with the ranges that were known there.
6. Ordinary safe routines are accepted, and a few thousand of them, of a few hundred instructions each, are checked in seconds. Dividing by a register that's known not to be zero, as README.md defines that, is never a reason to reject one.
7. `run` never goes past a command until `drive` has taken it without failing.

## Other rules
- An instruction that the verifier can show is never reached is never a reason to reject a routine.
- Only `:equal` and `:not_equal` against 0 rule zero out of the middle of a range. Being equal to a register that skips 0, or sharing bits with a mask, doesn't.
- A buffer may have from 0 to 2^31 cells, which is all that an index can reach. The interpreter only keeps the cells that were written.
- Declaring dozens of buffers of different sizes, even unused ones, can get a safe loop turned away, since widening spends a round on each size.
- Sensor and actuator numbers, and the levels that are driven, aren't checked. They're the controller's business.
- Instructions, buffers and labels are numbered from 0 in messages.
- A label that's never jumped to needn't be placed. A label from another builder is only noticed if this one hasn't made that many. Either way, the routine that's verified is the one that runs.
- A fault leaves the machine at the faulty instruction, and a step of a machine that has stopped does nothing.
