# Reviews

## 2027-01-06, at 193d3fe

### Bugs
**1. A change deletes my own logs and area files from the store's folder, if they're named by a date
or a job number.** It takes a name of six or more digits, and then `.run` or `.area`.

    $ roller site init
    $ echo '0 0 1' > site/20270105.run
    $ echo '1 0 1' > site/20270106.run
    $ roller site record tue site/20270105.run
    tue: 1 new, 0 repeated, 1 in the shift
    $ roller site record wed site/20270106.run
    roller: "site/20270106.run": no such file or folder

- **Right:** `wed: 1 new, 0 repeated, 1 in the shift`, with both logs still there. The store never
  wrote those files, and was still empty. Nothing tells me to keep my files out of its folder, and
  it leaves `mon.run` alone. The README spoke of removing unlisted files only under backups.
- **Seen:** the first `record` deleted both logs, gave no warning and exited with 0. The second log
  had never been recorded, so its passes are lost. Likewise `roller site area job site/104233.area`
  saves the area, and deletes the file that it read.

### For the owner to decide
The notes or the README name each of these gaps, so they aren't counted as bugs. Each was tried.
- **A refile can lower a total without saying so.** Record `0 0 1` and `0 0 2` under both `mon` and
  `tue`. `refile tue mon` prints `mon: 2 in the shift`, and the cell falls from 4 to 2 for good. If
  every shift numbers its runs from 1, naming the wrong TO does that. Should it say how many passes
  fell together, as `record` does?
- **A misnamed shift can't be put right once it's sealed.** `refile mno mon` is refused. Recording
  and sealing the log again under `mon` makes one real pass read `0 0 2 ok`. With `--include-open`,
  so does sending the log to `mno` again after a refile.
- **An area's file that's cut after a newline can make a job look finished.** With its second
  outline lost, it replaced the whole area, and `15 of 16 cells short` became `0 of 1`. A pipe from
  a roller that fails at once is recorded as an empty shift, which can be sealed.
- **Many long edges are slow.** A disc a million cells wide, drawn as 1000 wedges, took 45 s to save
  and 51 s to check. One slanting road across 200 straight lanes of that length took 33 s, and 65 s
  and 2.2 GB to check.
- **Already made rules, and still so:** an older manifest that's put back drops a later seal, and the
  next change deletes its file. One sealed file that's cut short stops every query, even far from
  its cells. `--include-open` fails with 1100 open shifts and a limit of 1024 open files.

### What else was tried, with no fault found
- About 1100 random sessions (126000 commands) against a separate model: every command and view,
  odd names, rings that cross themselves, holes, and the grid's corners.
- 450 real kills during refiles and seals, each followed by a retry. Eight writers refiling into one
  shift at once, beside two readers.
- Each file of a small store cut at every byte, changed in every byte, and swapped for each other
  file. Queries, checks and refiles gave the right answer or exit code 3.
- Odd logs and command lines, pipes, links, closed or full output, the program piped into itself, a
  store inside a store, and a store that's moved or replaced during a command.
- Refiles up to 28 million passes, 5 million passes on one cell, and areas with a million corners or
  100000 holes. Each command took under 6 s.

### What's called proved
In a scratch copy, all 287 claims were still proved with these slips put in together. The real code
has none of them, and README.md now says that these parts are only tested.
- `init` mistakes a store for an empty folder, and empties it.
- A merge that has nothing to do, as after some seals, discards an open shift or forgets an area.
- `refile` swaps FROM and TO.
- `area` and `areas` print the size of the rectangle around the area.
