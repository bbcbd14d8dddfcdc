# roller

A road roller has to cover each piece of ground enough times. `roller` keeps the rollers' passes by
grid cell and work shift, and tells the site engineer where the ground needs more rolling. It keeps
them in a folder of files, which is called a store.

## An example
Build the command with Stet, from the top of this project.

    stet build -o tmp/roller
    export PATH="$PWD/tmp:$PATH"

Make a store, and record Monday's log in it. Each line of a log is `X Y PASS`, which gives a cell and
the number of the roller's run that covered it. Then seal the shift, which makes its passes final.

    $ roller site init
    $ printf '0 0 1\n1 0 1\n2 0 1\n0 1 2\n1 1 2\n0 0 3\n1 0 3\n1 0 3\n' | roller site record mon
    mon: 7 new, 1 repeated, 7 in the shift
    $ roller site seal mon
    mon: sealed with 7 passes

Save a work area by its corners, and find the patches of it that have had fewer than two passes.

    $ echo 'outline 0 0 2 0 0 1' | roller site area ramp
    ramp: 4 cells
    $ roller site check ramp --need 2 --show patches
    0 1 0 1 1 needs 1
    2 0 2 0 1 needs 1
    2 of 4 cells short of 2 passes

Each patch's line gives two corners, its number of cells and the passes that it needs. Here the cells
at (0, 1) and (2, 0) each need one more pass.

## The commands
Each command is written `roller STORE …`, where STORE is the store's folder.

- `init` makes a store in a new or empty folder, and refuses a folder that has other files. If the
  store is already there, it keeps its passes and areas.
- `record SHIFT [LOG]` adds all of a log, or of standard input, to a new or open shift. If any line
  is bad, it adds nothing.
- `seal SHIFT` makes the shift final, and is safe to repeat. A repeat reads all the sealed files, and
  exits with 3 if any is damaged or missing.
- `discard SHIFT` forgets a shift that isn't sealed.
- `refile FROM TO` moves all of the open shift FROM's passes to the new or open shift TO, and forgets
  FROM.
- `shifts` lists each shift, whether it's sealed, and how many passes it has.
- `area NAME [FILE]` saves an area from a file, or from standard input, in place of any that has this
  name.
- `areas` lists each area and how many cells it has, oldest first.
- `forget NAME` removes an area.
- `check NAME --need N` reports on an area's cells.
- `query X1 Y1 X2 Y2 --need N` reports on the cells between two corners, edges included.
- `merge` merges the sealed shifts' files into one. Seals merge as needed, so this is optional.

The line that `seal`, `refile` or `area` prints is your confirmation that the change will last. The
exit code is 1 for a refusal, 2 for a bad command line, 3 for a damaged store, 4 if a file can't be
read or written, and 101 for lost output or a failed internal check.

## The finer points
### Reports
`check` and `query` take the same options. Without any, they print `X Y TOTAL` and a verdict for each
cell, top row first.

    $ roller site query 0 0 2 1 --need 2
    0 1 1 needs 1
    1 1 1 needs 1
    2 1 0 needs 2
    0 0 2 ok
    1 0 2 ok
    2 0 1 needs 1
    4 of 6 cells short of 2 passes
    $ roller site query 0 0 2 1 --need 2 --show map
    1 112
    0 ..1
    4 of 6 cells short of 2 passes

- `--show short` lists just the cells that need more, and `--show summary` says just how many do.
- `--show map` draws a dot for a finished cell, and otherwise the passes that it needs, with `+` for
  over nine. A cell outside the area is a space.
- `--show patches` groups the short cells that are joined by sides or corners, and prints
  `X1 Y1 X2 Y2 COUNT needs MOST` for each group, largest first. That's its lowest X and Y, its
  highest, its number of cells, and the most passes that any of them lacks.
- `--include-open` counts the shifts that aren't sealed, too. Their passes are kept on disk, but a
  report otherwise leaves them out.
- `--stats` says how many blocks were read.

### Areas
Each line of an area's file is `outline` or `hole`, and then three or more corners `X Y` of a ring.
The area is every cell that an outline winds round or has on its edge, less those that are inside a
hole and not on that hole's edge. No two corners may be over 1000000 apart in X or Y.

### Logs
A pass is known by its shift, its PASS number and its cell. One that the shift already has is ignored,
so it's always safe to send a log again. Give each roller in a shift its own numbers, or the cells
that they share will count too few. A log that's recorded under two shifts counts twice.

Lines end in a newline, or in a carriage return and a newline. A log or an area's file is refused if
anything but white space follows a carriage return on its line, even in a comment.

### A log under the wrong shift
`refile` puts this right, but it's refused if either shift is sealed.

    $ printf '8 0 1\n9 0 1\n' | roller site record teu
    teu: 2 new, 0 repeated, 2 in the shift
    $ roller site refile teu tue
    tue: 2 in the shift

Each pass keeps its cell and its PASS number, so one that both shifts had becomes one pass, and its
cell's total falls by one. The line then says how many did, as in `mon: 2 in the shift, 2 repeated`. A
new TO is listed last, and otherwise TO keeps its place.

### Names
Names are compared byte for byte, so **those that look alike are still different,** like `mon` with a
Latin `o` and with a Cyrillic one. A log that's recorded under both counts twice.

A new shift's or area's name can't have an invisible character, which is one that Unicode calls
default-ignorable, such as U+200B. A name that the store already has keeps working.

### Backups
Copy and restore a backup only as a whole folder, and while no command is changing the store. **Never
put back single files.** An older manifest, which is the store's list of its files, is believed if
those are still there. Later seals and areas then vanish with no warning, and later changes remove
their files as the store reaches those numbers.

### Your own files
You may keep your own files, links and folders in a store's folder. The store numbers its files from
`000001.run` and `000001.area` up, and skips a name that you've taken. **The one limit is a file that
passes for the store's own,** which may be removed. That's one that you write over a file of the
store's, a copy of a store's run or area under a number that this store has reached or is about to
use, or one that's named as its unfinished saves are, like `.000001.run.0123456789abcdef.saving~`.

## How it works
A store is some run files that never change, and a manifest that lists them. A run has passes in
Z-order, in checksummed blocks of 1,024, and an index of the blocks. A query works out the next key
inside its rectangle, and jumps to that block. A change writes a new run, replaces the manifest in
one step, and then removes the old runs. Changes take turns, and queries don't wait for them. What a
killed change left is known by its number and its contents, and the next change removes it.

An area is a checksummed file of its rings, which the manifest lists and replaces as it does a run. A
check follows the rings' edges down the rows to find the area's stretches of cells, and jumps to the
next key that lies in one. Patches take the unrolled ground between rolled cells in whole rectangles.

## Time and memory
A typical pass takes 3 bytes. On a 4-core machine, 20 million passes took 3 s and 600 MB to record.
With 40 million in the store, an 11 by 11 query read 6 of 39,063 blocks in 6 ms, and a report on all
4 million cells took 0.8 s and 185 MB. `record` holds its log in memory and rewrites its shift's
file, and a query holds its rectangle's totals. `refile` holds FROM's passes in memory and rewrites
TO's file. Moving 20 million passes took about a second, and up to 600 MB. Sealing a shift again
took 0.15 s with 20 million sealed passes in the store.

Saving or checking an area takes time and memory for each row in which its shape changes, and for
each edge that crosses that row. A square a million cells wide took 0.01 s to save, or to show as
patches. A road that slants across a million rows took 0.2 s and 70 MB, and twenty such roads in one
area took 2.5 s and 290 MB.

Patches are slow on many long lanes that run along Y, once one is rolled. 2000 lanes a million cells
long took most of a minute.

## What's proved, and what's only tested
Stet proves that a report counts each pass once and judges each cell by its own total, that sealed
passes are never lost or added to by a later command, and that a confirmed change is on disk first.
Reading your input, surviving a kill, running several commands at once and leaving your own files
alone are only tested. The lists below say exactly where the line falls. `stet prove --thorough` checks
the proofs, and `stet test --thorough --scripts` runs the tests.

**Proved of reports**
- A rectangle has just the cells between its corners, edges included. No two cells share a key.
- An area has just the cells that an outline winds round or has on its edge, less those inside a hole
  and not on that hole's edge. `src/area_rule.stet` has the exact rule.
- A query or a check counts each sealed pass on its ground once, for that pass's own cell. With
  `--include-open` it counts the open shifts' passes too. It counts nothing else.
- It reads only those blocks of passes whose range of keys takes in a cell of its ground.
- A check takes its area and its passes from the same manifest, so it sees one moment.
- A report judges each of its cells once, by that cell's own total, and judges no other cell. Its
  last line counts every short cell, rolled or not. `src/report_text.stet` has the exact text. If
  the counting fails, no report is printed.
- Every short cell is in exactly one patch, and no other cell is in any. A patch's corners, and the
  most that it lacks, are those of its cells. Which cells share a patch is only tested.

**Proved of changes**
- A new run file has exactly the passes that went into it, each once, and they read back. For a
  merge, those are the passes of the files that it replaces. For `record`, they're the shift's
  earlier passes and the log's. For `refile`, they're TO's and FROM's, with the same cells and PASS
  numbers.
- Each shift marks its passes with a number that no other shift has had, so they aren't taken for
  repeats of another shift's.
- No command takes from the sealed passes, or adds to them except by sealing a shift.
- Recording, sealing or discarding a shift leaves every other shift as it was. That a merge leaves
  the open shifts alone is only tested, and that includes the merge after a seal.
- A refile fills TO and removes FROM in one step, and changes no other shift and no area. TO's place
  in the list is only tested. It counts as repeated just as many passes as the two shifts lost
  between them.
- Saving or forgetting an area leaves every shift, pass and other area as it was. An area changes in
  no other way, but that only `area` and `forget` do those things is only tested.
- A run's or an area's file is safely on disk before the manifest lists it, and isn't written again.
  Once it's listed, it's removed only after a manifest without it is safely on disk.
- A new run or area is saved only where nothing has its name, so it overwrites no file of yours.
- No command makes a shift or an area whose name has a default-ignorable character, going by the
  standard library's list of them.
- A seal is confirmed only after the shift's file has been put through the test for damage, or all
  the sealed files if it's a repeat. That this finds the damage is only tested.
- `seal`, `refile` and `area` print their line only after the change is safely on disk. What the line
  says, such as an area's number of cells, is only tested.
- A command opens its store's folder once and keeps to it, so it can't stray into another store that
  takes the same name.

**Where the proofs stop**
- That each command starts the right operation, with the names, corners and input that you gave it,
  is only tested.
- The rules on changes let `init` save an empty store where it finds none. That it recognizes a store
  that's already there, and so never empties it, is only tested.
- Telling your files from the store's is only tested, and so it's only tested that none of yours is
  removed.
- They suppose that each file still has the bytes that were written to it. Checksums look for
  damage, and can miss one random change in about four billion.
- They trust the standard library to save the bytes that it's handed, all or nothing, and so that
  they outlast a power cut. They also trust `send` in `src/writing.stet`, which hands it a run's.
- They're about one command at a time, which starts from the manifest that was saved last. That the
  lock sees to this is only tested.
- They say that an answer is right, and not that there is one. That a valid command finishes and
  succeeds is only tested.

**Checked on every call**
- Each manifest, index, block and area that's read matches its checksum. A manifest's shift numbers
  ascend, and its next number and next ids are above all those in use.
- Each ring that's traced closes in every row, and an area's stretches are in order and don't overlap.
- Passes strictly ascend as they're written and as they're counted, whatever the files hold.
- Before a change is saved, the sealed shifts' entries are as they were, and the sealed files hold
  exactly as many passes as were sealed.

**Only tested**
- Tests cover reading the command line, logs and areas' files, the names of files, and all that's
  printed apart from reports. Whole sessions are compared with a simple model in every view, on files
  of several blocks, at the origin and in the grid's corners. So are checks of generated areas.
- Which cells make up a patch, its count and the order of the patches are compared with a model that
  spreads out from each short cell.
- A simulation tries a kill, a power cut and a failing disk at each file operation. That takes in
  merges that leave an older file in place, files of several blocks, and the commands that come after.
  A script sends real kills at random moments.
- Generated sessions test that your files, links and folders stay as they are, under any of the
  store's numbers. Other tests see that what a stopped command left among them is cleared away.
- Generated files test that each entry of a log or an area's file is taken or the file is refused,
  with any mix of line ends.
- Tests run commands at the same time, damage files, and move a store while it's in use.
- Tests see that a query stays quick when it reads hundreds of files, and that saving an area, a
  summary and patches are quick on ground a million cells wide.
- Tests read and change stores that earlier builds wrote.

## Where things are in the code
`src/main.stet` is the command, and ends with the claims that every command keeps, whose terms are in
`src/rules.stet`. `src/store.stet` makes changes, `src/queries.stet` answers queries, and
`src/cleanup.stet` decides when a file may be deleted. The tests of whole commands are in
`src/commands/`, with a file for each subject, and the scripts in `test/` try the built program.
