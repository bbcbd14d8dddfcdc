# Notes

## Open questions
- **What makes two reports the same pass?** SPEC.md says that no pass counts twice, but gives a pass
  no identity. Here each run of a roller has a number, and a pass is its shift, its number and its
  cell. So a log can be sent again, whole or in part, and changes nothing. Two rollers in one shift
  need different numbers, or the cells that they share count too few. One log filed under two
  shifts is taken for two shifts' work.
- **Do unsealed passes count?** SPEC.md leaves their fate to the builder. Here they're kept on disk,
  but a report leaves them out unless it's asked, since they may still be discarded.
- **Should names that look alike be one shift?** Here names are compared byte for byte. So `Mon`, or
  `mon` with an invisible character in it, is a new shift beside a sealed `mon`, and a log that's
  sent again under it counts twice. Refusing such names would stop that, and some honest names too.
- **What if an older manifest is put back in a store?** Here it's believed, if its runs are still
  there. Later seals vanish with no warning, and the next change removes their files, since they look
  like what a kill leaves. Moving such files aside would keep them, at a cost in disk space.
- **Should there be a way past a damaged sealed file?** Here there's none. Once a merge needs it,
  each later seal warns, takes longer and adds a file. The alternative is to merge the files after it.
- **Should a log have an end mark?** One that's cut short just after a newline looks whole here, and
  once it's sealed the rest can't be added to that shift. Its ground is then reported as short.

## Rules that must always hold
1. A report never misses a cell of my rectangle, even on an edge or a corner, and has none from
   outside it.
2. No pass counts twice, however often I send it, retry a command or merge the files.
3. Once my seal is confirmed, that shift survives a kill at any moment, even during a merge.
4. A sealed shift is final: nothing adds to it or takes from it.
5. Ground with fewer passes than I require is never called finished, even if no roller has been there.
6. A query jumps over the stretches of keys that lie outside my rectangle.
7. A damaged file gives me an error, and never a wrong total.
8. Two shifts never share a number, so their passes never fall together.
9. A run is durable before a manifest lists it, and an id that has been listed is never used again.
10. A command keeps to the one folder that it opened, so it never harms another store.

## Other rules
- X and Y run from -2147483648 to 2147483647, and PASS from 0 to 4294967295. `--need` is at least 1.
- A shift's name is one word, with no control characters.
- A log may have blank lines and `#` comments. Its last line has to end with a newline, since a line
  that was cut short could read as another pass.
- An empty log opens a shift with no passes, which can be sealed. A shift that was never recorded
  can't be sealed or discarded.
- A query's corners may come in any order. It exits with 0 even if cells are short, and its last line
  says how many open shifts it left out.
- A query opens all its files at once, and each open shift has one. So `--include-open` fails with
  exit code 4 if there are more open shifts than the system lets a program have files open.
- A seal reads its shift's file first, and refuses if it's damaged.
- A change whose command failed or was killed before it printed may show in `shifts` or a query, and
  yet be undone by a power cut. Running the command again makes it last.
- If the merge after a seal fails, the seal stands, and the command warns and exits with 0.
- A query notices damage only in what it reads. A damaged sealed file can't be repaired, and blocks
  any merge that includes it.
- STORE may be a link. If it's moved or pointed elsewhere during a command, the command finishes in
  the folder where it began. A link in the place of a manifest or a run is refused.
- `init` on a store keeps its passes. It refuses any other folder that has files in it.
