# Notes

## Open questions about the spec
- **May a routine run forever?** The spec only says that the *analysis* ends. Control routines often loop for good, so an endless one is accepted if it's safe, and a controller decides how many steps to give it.
- **What may a sensor report?** "Whatever the sensors report" is taken to mean any 32-bit number, and a different one at each reading. A sensor can't be given a range, so a routine has to test or clamp what it reads.

## Rules that must always hold
1. An accepted routine never indexes outside a buffer, whatever the sensors report.
2. An accepted routine never divides by zero, whatever the sensors report.
3. Every value that a register takes in a real run is within what the verifier predicted, even when arithmetic wraps.
4. The verifier always answers. No upload makes it loop forever or crash.
5. A rejection names an instruction that couldn't be proved safe, with the ranges that were known there.
6. Ordinary safe routines are accepted, and a few thousand of them, of a few hundred instructions each, are checked in seconds.
