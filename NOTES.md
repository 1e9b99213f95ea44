# Notes

## Open questions about the spec
- **What do the rigs' headers really say?** The spec has no sample file. The program looks for the
  serial number, the rig and the corrected mark under the English and Danish names in README.md.
- **Does phase count towards a match?** The spec names one tolerance. It's taken to be in dB, so
  phase is corrected and written out, but not compared.
- **Should curves be aligned, say at 1 kHz, before they're compared?** They aren't, so a difference
  in sensitivity counts against a pair.
- **May different models be paired?** The spec doesn't mention models, so a run is taken to be one
  model. Nothing is remembered between runs, so take sold microphones out of the next run's input.

## Rules that must always hold
1. No microphone appears in two pairs, or is paired with itself.
2. Every pair meets the tolerance at every grid frequency.
3. A curve is never extended beyond what was measured, and nor is a rig's correction.
4. A file marked as already corrected is never corrected again. Any other has its own rig's
   correction subtracted, once.
5. A microphone that's hard to match never goes without a partner for the sake of an easier one.
6. A run never changes a file that's already there, and never leaves half of its results.
