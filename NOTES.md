# Notes

## Open questions
- **Should other line separators in a comment be refused, as a carriage return is?** A vertical tab,
  a form feed, U+0085 or U+2028 may look like a line's end in some editors. The ticket names only
  CR, so they're still part of the comment, and so is whatever follows them.

## Rules that must always hold
1. A report never misses a cell of my rectangle, even on an edge or a corner, and has none from
   outside it.
2. No pass counts twice, however often I send it, retry a command or merge the files.
3. Once my seal is confirmed, that shift survives a kill at any moment, even during a merge.
4. A sealed shift is final: nothing adds to it or takes from it. A refile from or to one is refused.
5. Ground with fewer passes than I require is never called finished, even if no roller has been there.
6. A query jumps over the stretches of keys that lie outside my rectangle.
7. A damaged file gives me an error, and never a wrong total.
8. Two shifts never share a number, so their passes never fall together.
9. A run is durable before a manifest lists it, and an id that has been listed is never used again.
10. A command keeps to the one folder that it opened, so it never harms another store.
11. A check judges every cell of my area exactly once, edges and corners included, and no other
    cell. Each has the total that a query gives it.
12. A check sees the area and the passes as they stood at one moment, and jumps over the stretches
    of keys that lie outside the area.
13. Every short cell is in exactly one patch, and no finished cell is in any.
14. A kill during any command leaves each area whole, old or new, and every sealed shift intact.
    Once an area's line is printed, it survives a kill.
15. No area command changes any pass or shift.
16. Saving an area, a summary and patches never go through unrolled ground cell by cell.
17. After a refile, TO has every pass that either shift had, and no other. If both had the same cell
    and PASS number, those become one pass, and the refile's line says how many did.
18. A refile changes no other shift, and no area.
19. A kill during a refile leaves the store wholly as it was before, or wholly as it is after. Once
    its line is printed, the refile survives a kill.
20. No command removes or changes a file of mine, within the one limit that README.md gives.
21. Every pass in a log and every ring in an area's file is taken, or the whole file is refused.
22. A seal never confirms a shift whose passes can't be read.

## Other rules
- A pass is its shift, its number and its cell. So two rollers in one shift need different numbers,
  or the cells that they share count too few, and one log filed under two shifts counts twice.
- Unsealed passes are kept on disk, but a report leaves them out unless it's asked.
- A name with an invisible character that's discarded, refiled away or forgotten can't be made again.
  A shift that has one doesn't let an area take it, nor the other way round.
- An older manifest that's put back is believed, if its files are still there. Later seals and areas
  vanish with no warning, and later changes remove their files as the store reaches those numbers.
- If something of mine takes a new file's name while that's being written, the command exits with 4
  and changes nothing. It can be run again.
- A damaged file of the store's stays in the folder, as mine would, if the command that replaced it
  was killed before it could remove it.
- If a killed change had skipped a name of mine, and I take that file away before the next change,
  what the kill left stays until the store reaches its number.
- There's no way past a damaged sealed file. It can't be repaired, and once a merge needs it, each
  later seal warns, takes longer and adds a file.
- A log has no end mark, so one that's cut short just after a newline is taken as whole. So is an
  area's file.
- Every number is printed in plain digits.
- X and Y run from -2147483648 to 2147483647, and PASS from 0 to 4294967295. `--need` is at least 1.
- A shift's or an area's name is one word, with no control characters. The two may share a name.
- A log may have blank lines and `#` comments. Its last line has to end with a newline, since a line
  that was cut short could read as another pass.
- In a log or an area's file, white space is a space, a tab, a form feed or a carriage return.
- An empty log opens a shift with no passes, which can be sealed. A shift that was never recorded
  can't be sealed, discarded or refiled.
- A query's corners may come in any order. It exits with 0 even if cells are short, and its last line
  says how many open shifts it left out.
- A query opens all its files at once, and each open shift has one. So `--include-open` fails with
  exit code 4 if there are more open shifts than the system lets a program have files open.
- A first seal reads just its shift's file, and refuses if that's damaged. A repeated seal names the
  first damaged file that it meets, and changes wait while it reads.
- A refile is refused even from a sealed shift to a new one, or if it would add nothing to a sealed
  TO.
- A refile reads both shifts' files. If either is damaged, it exits with 3 and changes nothing.
- A change whose command failed or was killed before it printed may show in `shifts` or a query, and
  yet be undone by a power cut. Running the command again makes it last. A refile, a discard or a
  forget that already shows is refused the second time, and `init` or any other change makes it last.
- If the merge after a seal fails, the seal stands, and the command warns and exits with 0.
- A query or a check notices damage only in what it reads.
- A damaged area gives exit code 3 from `areas` and from its own `check`, and stops nothing else.
  It can be saved again or forgotten.
- Each hole is judged alone. So a cell on one hole's rim is taken away if it's inside another hole,
  and two holes that only share an edge leave that edge in the area.
- A hole's corners count toward the limit of 1000000, even if the hole misses every outline.
- An area that's forgotten and then saved again goes to the end of the list.
- STORE may be a link. If it's moved or pointed elsewhere during a command, the command finishes in
  the folder where it began. A link in the place of one of the store's files is refused.
- `init` on a store keeps its passes and areas. It refuses any other folder that has files in it.
