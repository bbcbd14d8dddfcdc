# Notes

## Open questions
- **What makes two reports the same pass?** SPEC.md says that no pass counts twice, but gives a pass
  no identity. Here each run of a roller has a number, and a pass is its shift, its number and its
  cell. So a log can be sent again, whole or in part, and changes nothing. Two rollers in one shift
  need different numbers, or the cells that they share count too few. One log filed under two
  shifts is taken for two shifts' work.
- **Do unsealed passes count?** SPEC.md leaves their fate to the builder. Here they're kept on disk,
  but a report leaves them out unless it's asked, since they may still be discarded.

## Rules that must always hold
1. A report never misses a cell of my rectangle, even on an edge or a corner, and has none from
   outside it.
2. No pass counts twice, however often I send it, retry a command or merge the files.
3. Once my seal is confirmed, that shift survives a kill at any moment, even during a merge.
4. A sealed shift is final: nothing adds to it or takes from it.
5. Ground with fewer passes than I require is never called finished, even if no roller has been there.
6. A query jumps over the stretches of keys that lie outside my rectangle.
7. A damaged file gives me an error, and never a wrong total.
