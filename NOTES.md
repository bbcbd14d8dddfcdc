# Notes

## Rules that must always hold
1. A report judges every cell of my rectangle or area exactly once, edges and corners included, and
   no other cell. A check gives each cell the total that a query does.
2. Ground with fewer passes than I require is never called finished, even if no roller has been there.
3. Every short cell is in exactly one patch, and no finished cell is in any.
4. A check sees the area and the passes as they stood at one moment.
5. A query or a check jumps over the stretches of keys that lie outside its ground. Saving an area, a
   summary and patches never go through unrolled ground cell by cell.
6. No pass counts twice, however often I send it, retry a command or merge the files. Two shifts never
   share a number, so their passes never fall together.
7. Every pass in a log and every ring in an area's file is taken, or the whole file is refused.
8. A sealed shift is final: nothing adds to it or takes from it, so a refile from or to one is refused.
9. After a refile, TO has every pass that either shift had, and no other. If both had the same cell
   and PASS number, those become one pass, and the refile's line says how many did.
10. A kill at any moment, even during a merge, leaves every sealed shift intact, each area whole, old
    or new, and a refile wholly done or not at all. Once the line of a seal, an area or a refile is
    printed, that change survives a kill.
11. A run is durable before a manifest lists it, and an id that has been listed is never used again.
12. A damaged file gives me an error, and never a wrong total. A seal never confirms a shift whose
    passes can't be read.
13. A command keeps to its own business. It stays in the one folder that it opened, and never removes
    or changes a file of mine, within the one limit that README.md gives. An area command changes no
    pass or shift, and a refile changes only its two shifts.

## Other rules
**Input and names**
- X and Y run from -2147483648 to 2147483647, and PASS from 0 to 4294967295. `--need` is at least 1.
- A log or an area's file may have blank lines and `#` comments. Its white space is a space, a tab, a
  form feed or a carriage return.
- A vertical tab, a form feed, U+0085 or U+2028 doesn't end a comment.
- The last line has to end with a newline, since a line that was cut short could read as another pass.
  There's no end mark, so a log or an area's file that's cut just after a newline is taken as whole.
- A piped log that's refused is lost, unless I kept a copy.
- A shift's or an area's name is one word, with no control characters. The two may share a name.
- A name with an invisible character that's discarded, refiled away or forgotten can't be made again.
  A shift that has one doesn't let an area take it, nor the other way round.

**Shifts, areas and reports**
- An empty log opens a shift with no passes, which can be sealed. A shift that was never recorded
  can't be sealed, discarded or refiled.
- Each hole is judged alone. So a cell on one hole's rim is taken away if it's inside another hole,
  and two holes that only share an edge leave that edge in the area.
- A hole's corners count toward the limit of 1000000, even if the hole misses every outline.
- An area that's forgotten and then saved again goes to the end of the list.
- A query's corners may come in any order. It exits with 0 even if cells are short, and its last line
  says how many open shifts it left out.
- A query opens all its files at once, and each open shift has one. So `--include-open` fails with
  exit code 4 if there are more open shifts than the system lets a program have files open.
- Every number is printed in plain digits.

**Damage and failures**
- A query or a check notices damage only in what it reads.
- A first seal reads just its shift's file, and refuses if that's damaged. A repeated seal names the
  first damaged file that it meets, and changes wait while it reads.
- A refile reads both shifts' files. If either is damaged, it exits with 3 and changes nothing.
- A damaged area gives exit code 3 from `areas` and from its own `check`, and stops nothing else.
  It can be saved again or forgotten.
- If the merge after a seal fails, the seal stands, and the command warns and exits with 0.
- There's no way past a damaged sealed file. It can't be repaired, and once a merge needs it, each
  later seal warns, takes longer and adds a file.
- A store that has lost only its manifest gives `there's no store` and exit code 1.
- A change whose command failed or was killed before it printed may show in `shifts` or a query, and
  yet be undone by a power cut. Running the command again makes it last. A refile, a discard or a
  forget that already shows is refused the second time, and `init` or any other change makes it last.

**The store's folder**
- STORE may be a link. If it's moved or pointed elsewhere during a command, the command finishes in
  the folder where it began. A link in the place of one of the store's files is refused.
- A merged file takes its permissions from the umask, and not from the files that it replaces.
- If something of mine takes a new file's name while that's being written, the command exits with 4
  and changes nothing. It can be run again.
- The next change may miss what a kill left, in two cases. A damaged file that the killed change had
  replaced stays, as mine would. And if that change had skipped a name of mine, and I take that file
  away first, what it left stays until the store reaches its number.
