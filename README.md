# roller

A storage engine that keeps road roller passes in Z-ordered files, and a command that reports where
the ground needs more rolling.

    stet build -o tmp/roller
    export PATH="$PWD/tmp:$PATH"

## Using it
A log has a line `X Y PASS` for each cell that a roller covered, where PASS numbers the roller's run
within its shift. A pass that the shift already has is ignored, so it's always safe to send a log
again. Give each roller in a shift its own numbers. Lines end in a newline, or in CR and newline. A
log or an area's file is refused if anything but white space follows a CR on its line, even in a
comment.

    $ roller site init
    $ printf '0 0 1\n1 0 1\n2 0 1\n0 1 2\n1 1 2\n0 0 3\n1 0 3\n1 0 3\n' | roller site record mon
    mon: 7 new, 1 repeated, 7 in the shift
    $ roller site seal mon
    mon: sealed with 7 passes
    $ roller site query 0 0 2 1 --need 2
    0 1 1 needs 1
    1 1 1 needs 1
    2 1 0 needs 2
    0 0 2 ok
    1 0 2 ok
    2 0 1 needs 1
    4 of 6 cells short of 2 passes
    $ roller site query 0 0 2 1 --need 2 --show map
    1 112
    0 ..1
    4 of 6 cells short of 2 passes

| `roller STORE …` | What it does |
|-|-|
| `init` | Makes a store in a new or empty folder |
| `record SHIFT [LOG]` | Adds all of a log, or of standard input, to a new or open shift. On a bad line it adds nothing |
| `seal SHIFT` | Makes the shift final. The line that it prints is the confirmation, and it's safe to repeat. A repeat reads all the sealed files, and exits with 3 if any is damaged or missing |
| `discard SHIFT` | Forgets a shift that isn't sealed |
| `refile FROM TO` | Moves all of the open shift FROM's passes to the new or open shift TO, and forgets FROM. The line that it prints is the confirmation |
| `query X1 Y1 X2 Y2 --need N` | Prints `X Y TOTAL` and a verdict for each cell between two corners, edges included, top row first |
| `merge` | Merges the sealed shifts' files into one. Seals merge as needed, so this is optional |
| `shifts` | Lists each shift, whether it's sealed, and how many passes it has |
| `area NAME [FILE]` | Saves an area from a file, or from standard input, in place of any that has this name. The line that it prints is the confirmation |
| `check NAME --need N` | Reports as a query does, with the same options, on just the area's cells |
| `areas` | Lists each area and how many cells it has, oldest first |
| `forget NAME` | Removes an area |

If a log went under the wrong shift, `refile` puts it right. Each pass keeps its cell and its PASS
number, so one that both shifts had becomes one pass, and its cell's total falls by one. The line then
says how many did, as in `mon: 2 in the shift, 2 repeated`. A new TO is listed last, and otherwise TO
keeps its place. It's refused if either shift is sealed.

    $ printf '8 0 1\n9 0 1\n' | roller site record teu
    teu: 2 new, 0 repeated, 2 in the shift
    $ roller site refile teu tue
    tue: 2 in the shift
    $ roller site seal tue
    tue: sealed with 2 passes

A new shift's or area's name can't have an invisible character, which is one that Unicode calls
default-ignorable, such as U+200B. A name that the store already has keeps working. Otherwise names
are compared byte for byte, so **those that look alike are still different,** like `mon` with a Latin
`o` and with a Cyrillic one. A log that's recorded under both counts twice.

A report counts only sealed shifts, unless it has `--include-open`. `--show short` lists just the
cells that need more, and `--show summary` just how many. `--show map` draws a dot for a finished
cell, and otherwise the passes that it needs, with `+` for over nine. A cell outside the area is a
space. `--stats` says how many blocks were read.

`--show patches` groups the short cells that are joined by sides or corners, and prints
`X1 Y1 X2 Y2 COUNT needs MOST` for each group, largest first. That's its lowest X and Y, its highest,
its number of cells, and the most passes that any of them lacks.

Each line of an area's file is `outline` or `hole`, and then three or more corners `X Y` of a ring.
The area is every cell that an outline winds round or has on its edge, less those that are inside a
hole and not on that hole's edge. No two corners may be over 1000000 apart in X or Y.

    $ echo 'outline 0 0 2 0 0 1' | roller site area ramp
    ramp: 4 cells
    $ roller site check ramp --need 2 --show patches
    0 1 0 1 1 needs 1
    2 0 2 0 1 needs 1
    2 of 4 cells short of 2 passes

The exit code is 1 for a refusal, 2 for a bad command line, 3 for a damaged store, 4 if a file can't
be read or written, and 101 for lost output or a failed internal check.

Copy and restore a backup only as a whole folder, and while no command is changing the store. Never
put back single files: an older manifest is believed, and later changes remove the files that it
doesn't list.

You may keep your own files, links and folders in a store's folder. The store numbers its files from
`000001.run` and `000001.area` up, and skips a name that you've taken. **The one limit is a file that
passes for the store's own,** which may be removed. That's one that you write over a file of the
store's, a copy of a store's run or area under a number that this store has reached or is about to
use, or one that's named as its unfinished saves are, like `.000001.run.0123456789abcdef.saving~`.

## How it works
A store is some run files that never change, and a manifest that lists them. A run has passes in
Z-order, in checksummed blocks of 1,024, and an index of the blocks. A query works out the next key
inside its rectangle, and jumps to that block. A change writes a new run, replaces the manifest in
one step, and then removes the old runs. Changes take turns, and queries don't wait for them. What a
killed change left is known by its number and its contents, and the next change removes it.

An area is a checksummed file of its rings, which the manifest lists and replaces as it does a run. A
check follows the rings' edges down the rows to find the area's stretches of cells, and jumps to the
next key that lies in one. Patches take the unrolled ground between rolled cells in whole rectangles.

A typical pass takes 3 bytes. On a 4-core machine, 20 million passes took 3 s and 600 MB to record.
With 40 million in the store, an 11 by 11 query read 6 of 39,063 blocks in 6 ms, and a report on all
4 million cells took 0.8 s and 185 MB. `record` holds its log in memory and rewrites its shift's
file, and a query holds its rectangle's totals. `refile` holds FROM's passes in memory and rewrites
TO's file. Moving 20 million passes took about a second, and up to 600 MB. Sealing a shift again
took 0.15 s with 20 million sealed passes in the store.

Saving or checking an area takes time and memory for each row in which its shape changes, and for
each edge that crosses that row. A square a million cells wide took 0.01 s to save, or to show as
patches. A road that slants across a million rows took 0.2 s and 70 MB, and twenty such roads in one
area took 2.5 s and 290 MB.

## How sure it is
**Proved of reports**
- A rectangle has just the cells between its corners, edges included. No two cells share a key.
- An area has just the cells that an outline winds round or has on its edge, less those inside a hole
  and not on that hole's edge. `src/area_rule.stet` has the exact rule.
- A query or a check counts each sealed pass on its ground once, for that pass's own cell. With
  `--include-open` it counts the open shifts' passes too. It counts nothing else.
- It reads only those blocks of passes whose range of keys takes in a cell of its ground.
- A check takes its area and its passes from the same manifest, so it sees one moment.
- A report judges each of its cells once, by that cell's own total, and judges no other cell. Its
  last line counts every short cell, rolled or not. `src/report_text.stet` has the exact text. If
  the counting fails, no report is printed.
- Every short cell is in exactly one patch, and no other cell is in any. A patch's corners, and the
  most that it lacks, are those of its cells. Which cells share a patch is only tested.

**Proved of changes**
- A new run file has exactly the passes that went into it, each once, and they read back. For a
  merge, those are the passes of the files that it replaces. For `record`, they're the shift's
  earlier passes and the log's. For `refile`, they're TO's and FROM's, with the same cells and PASS
  numbers.
- Each shift marks its passes with a number that no other shift has had, so they aren't taken for
  repeats of another shift's.
- No command takes from the sealed passes, or adds to them except by sealing a shift.
- Recording, sealing or discarding a shift leaves every other shift as it was. That a merge leaves
  the open shifts alone is only tested, and that includes the merge after a seal.
- A refile fills TO and removes FROM in one step, and changes no other shift and no area. TO's place
  in the list is only tested. It counts as repeated just as many passes as the two shifts lost
  between them.
- Saving or forgetting an area leaves every shift, pass and other area as it was. An area changes in
  no other way, but that only `area` and `forget` do those things is only tested.
- A run's or an area's file is safely on disk before the manifest lists it, and isn't written again.
  Once it's listed, it's removed only after a manifest without it is safely on disk.
- A new run or area is saved only where nothing has its name, so it overwrites no file of yours.
- No command makes a shift or an area whose name has a default-ignorable character, going by the
  standard library's list of them.
- A seal is confirmed only after the shift's file has been put through the test for damage, or all
  the sealed files if it's a repeat. That this finds the damage is only tested.
- `seal`, `refile` and `area` print their line only after the change is safely on disk. What the line
  says, such as an area's number of cells, is only tested.
- A command opens its store's folder once and keeps to it, so it can't stray into another store that
  takes the same name.

**Where the proofs stop**
- That each command starts the right operation, with the names, corners and input that you gave it,
  is only tested.
- The rules on changes let `init` save an empty store where it finds none. That it recognizes a store
  that's already there, and so never empties it, is only tested.
- Telling your files from the store's is only tested, and so it's only tested that none of yours is
  removed.
- They suppose that each file still has the bytes that were written to it. Checksums look for
  damage, and can miss one random change in about four billion.
- They trust the standard library to save the bytes that it's handed, all or nothing, and so that
  they outlast a power cut. They also trust `send` in `src/writing.stet`, which hands it a run's.
- They're about one command at a time, which starts from the manifest that was saved last. That the
  lock sees to this is only tested.
- They say that an answer is right, and not that there is one. That a valid command finishes and
  succeeds is only tested.

**Checked on every call**
- Each manifest, index, block and area that's read matches its checksum. A manifest's shift numbers
  ascend, and its next number and next ids are above all those in use.
- Each ring that's traced closes in every row, and an area's stretches are in order and don't overlap.
- Passes strictly ascend as they're written and as they're counted, whatever the files hold.
- Before a change is saved, the sealed shifts' entries are as they were, and the sealed files hold
  exactly as many passes as were sealed.

**Only tested**
- Reading the command line, logs and areas' files, the names of files, and all that's printed apart
  from reports. Whole sessions are compared with a simple model in every view, on files of several
  blocks, at the origin and in the grid's corners. So are checks of generated areas.
- That a patch is a whole group of joined cells, its count, and the order of the patches. They're
  compared with a model that spreads out from each short cell.
- Surviving a kill, a power cut or a failing disk at each file operation, in simulation. That takes
  in merges that leave an older file in place, files of several blocks, and the commands that come
  after. A script sends real kills at random moments.
- That your files, links and folders stay as they are through generated sessions, under any of the
  store's numbers, and that what a stopped command left among them is cleared away.
- That each entry of a log or an area's file is taken or the file is refused, with any mix of line
  ends.
- Commands that run at the same time, damaged files, and a store that's moved while it's in use.
- That a query stays quick when it reads hundreds of files, and that saving an area, a summary and
  patches are quick on ground a million cells wide.
- That a store from an earlier build can still be read.
