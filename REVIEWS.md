# Reviews

## 2027-01-06, at 193d3fe

### Bugs
**1. A change deletes my own logs and area files from the store's folder, if they're named by a date
or a job number.** It takes a name of six or more digits, and then `.run` or `.area`.

    $ roller site init
    $ echo '0 0 1' > site/20270105.run
    $ echo '1 0 1' > site/20270106.run
    $ roller site record tue site/20270105.run
    tue: 1 new, 0 repeated, 1 in the shift
    $ roller site record wed site/20270106.run
    roller: "site/20270106.run": no such file or folder

- **Right:** `wed: 1 new, 0 repeated, 1 in the shift`, with both logs still there. The store never
  wrote those files, and was still empty. Nothing tells me to keep my files out of its folder, and
  it leaves `mon.run` alone. The README spoke of removing unlisted files only under backups.
- **Seen:** the first `record` deleted both logs, gave no warning and exited with 0. The second log
  had never been recorded, so its passes are lost. Likewise `roller site area job site/104233.area`
  saves the area, and deletes the file that it read.

### For the owner to decide
The notes or the README name each of these gaps, so they aren't counted as bugs. Each was tried.
- **A refile can lower a total without saying so.** Record `0 0 1` and `0 0 2` under both `mon` and
  `tue`. `refile tue mon` prints `mon: 2 in the shift`, and the cell falls from 4 to 2 for good. If
  every shift numbers its runs from 1, naming the wrong TO does that. Should it say how many passes
  fell together, as `record` does?
- **A misnamed shift can't be put right once it's sealed.** `refile mno mon` is refused. Recording
  and sealing the log again under `mon` makes one real pass read `0 0 2 ok`. With `--include-open`,
  so does sending the log to `mno` again after a refile.
- **An area's file that's cut after a newline can make a job look finished.** With its second
  outline lost, it replaced the whole area, and `15 of 16 cells short` became `0 of 1`. A pipe from
  a roller that fails at once is recorded as an empty shift, which can be sealed.
- **Many long edges are slow.** A disc a million cells wide, drawn as 1000 wedges, took 45 s to save
  and 51 s to check. One slanting road across 200 straight lanes of that length took 33 s, and 65 s
  and 2.2 GB to check.
- **Already made rules, and still so:** an older manifest that's put back drops a later seal, and the
  next change deletes its file. One sealed file that's cut short stops every query, even far from
  its cells. `--include-open` fails with 1100 open shifts and a limit of 1024 open files.

### What else was tried, with no fault found
- About 1100 random sessions (126000 commands) against a separate model: every command and view,
  odd names, rings that cross themselves, holes, and the grid's corners.
- 450 real kills during refiles and seals, each followed by a retry. Eight writers refiling into one
  shift at once, beside two readers.
- Each file of a small store cut at every byte, changed in every byte, and swapped for each other
  file. Queries, checks and refiles gave the right answer or exit code 3.
- Odd logs and command lines, pipes, links, closed or full output, the program piped into itself, a
  store inside a store, and a store that's moved or replaced during a command.
- Refiles up to 28 million passes, 5 million passes on one cell, and areas with a million corners or
  100000 holes. Each command took under 6 s.

### What's called proved
In a scratch copy, all 287 claims were still proved with these slips put in together. The real code
has none of them, and README.md now says that these parts are only tested.
- `init` mistakes a store for an empty folder, and empties it.
- A merge that has nothing to do, as after some seals, discards an open shift or forgets an area.
- `refile` swaps FROM and TO.
- `area` and `areas` print the size of the rectangle around the area.

## 2027-01-06, at e18168e: a second look, where the first didn't

### Bugs
No new one. Bug 1 above is still there, and has two more forms: a link of mine named `20270107.run`
is deleted, and a log of mine named `000001.run` is overwritten by a new store's first `record`.

### For the owner to decide
Each was tried. An owner could fairly have wanted each, so they aren't counted as bugs.
- **Sealing again confirms a shift whose passes are gone.** In a new store, record `0 0 1` under
  `mon`, seal it, and empty `000001.run`. `seal mon` still prints `mon: sealed with 1 pass`, and it,
  `shifts` and `merge` exit with 0, though a query exits with 3. The notes say that a seal "refuses
  if it's damaged", which holds only for a shift's first seal. Should a repeat look too?
- **A piped log that's refused is lost.** `record mon` on a sealed `mon` reads the roller's pipe to
  its end, and only then refuses. A pipe that breaks in the middle of line 100001 costs the 100000
  good lines before it. Both exit with 1, but the ticket says that such a log has no other copy.
- **Two names that look the same count a log twice.** Record and seal `0 0 1` under `mon`, and again
  under `mon` with a zero-width space pasted after it. `shifts` shows two lines that look alike, and
  the cell reads `0 0 2 ok` for good. The notes allow it.
- **A log whose lines end in a bare CR can be recorded as empty.** `# roller 7\r0 0 1\r1 0 1\r` is
  refused for want of a final newline. With one added, it's all a comment: `0 new`, and exit code 0.
  In an area's file, a comment likewise hides the rings after it.
- **One damaged byte in a sealed file stops every query in the end.** Each later seal adds a file,
  as the notes say. With a limit of 1024 open files, a query far from the damage worked until the
  1018th such seal, and then exited with 4, as did `merge`.
- **A merge doesn't keep the files' permissions.** After `chmod 600` on all of a store's files, the
  merged run was 644. In a group's store, one seal under `umask 077` left the earlier shift's passes
  in a file of mode 600. Only the modes were looked at, and no second user was tried.
- **Patches are slow on many lanes that run along Y, once one is rolled.** Take 2000 separate lanes,
  each 3 by 1000000 cells, and one run down the first. `--show patches` took 44 s, and 5 s with 200
  lanes. With X and Y swapped it took 0.12 s, and with nothing rolled 0.01 s. The README's account
  of what a check costs leaves this out.
- **Two messages could mislead whoever is restoring a store.** One that has lost just its manifest
  gives `there's no store` and exit code 1, not 3. A build from before areas calls a healthy manifest
  damaged once today's build has changed it, even if it has no areas.

### What else was tried, with no fault found
- 5658 faults in the built program, one at a time: EIO, ENOSPC, EACCES, EINTR, SIGKILL and SIGTERM at
  each file system call of every command that changes a store, and of `query` and `check`. The store
  was always as before or as after, each printed line held, and a retry finished the job.
- Stores written by three earlier builds (40965be, ca64b0e, 8d9ea63), and then changed by this one.
- Patches on ground 2000 cells square, with and without 1500 holes, against a flood fill of the map.
  That's up to a million patches, nearly all tied.
- 150 triangles up to a million cells wide, as outlines and as holes, against Pick's theorem.
- 5000 seals, many of empty shifts, in 41 s and never over 12 files. Checks on 300 open shifts beside
  six writers: each took under 0.4 s, and none of the writers' 9860 passes was lost.
- A long road, a ring road and a query of a million-cell-wide square among 7 million passes, each in
  under 1 s. Patches on the whole grid, and the largest `--need`.
- A backup made of hard links, a limit on file size, a lock held by another program, non-blocking
  pipes, paths with `..` after a link or that aren't UTF-8, and names such as `help` and `-1`.
