// What a query or a check prints, in every view.
import random
import server/scenarios { run_command }
import ../area_model { Sketch, area_cells, area_text }
import ../main { with_store }
import ../model { Line, Model, log_text, sweep }
import ./helpers { output, road, run_all }
import ./sessions {
  Day, Near, Offset, Offsets, RunNumber, Runs, Site, Step, act, expect_reports_match, reach,
  record_and_seal,
}

test "a report has every cell, top row first, even those that were never rolled" with scenarios {
  with_store(() => {
    run_all(["record mon a.log", "seal mon"])
    summary = "3 of 4 cells short of 2 passes\n"
    expect output("query 0 0 1 1 --need 2")
      == "0 1 0 needs 2\n1 1 0 needs 2\n0 0 2 ok\n1 0 1 needs 1\n{summary}"
    expect output("query 1 0 0 1 --need 2 --show short")
      == "0 1 0 needs 2\n1 1 0 needs 2\n1 0 1 needs 1\n{summary}"
    expect output("query 0 0 1 1 --need 2 --show summary") == summary
    expect run_command("s query 0 0 1 1 --need 2 --stats").stderr == "read 1 of 1 blocks\n"
  })
}

test "a map shows how many passes each cell lacks" with scenarios {
  with_store(() => {
    run_all(["record mon a.log", "seal mon"])
    expect output("query -1 -1 2 1 --need 2 --show map")
      == " 1 2222\n 0 2.12\n-1 2222\n11 of 12 cells short of 2 passes\n"
    expect output("query 0 0 2 0 --need 10 --show map")
      == "0 89+\n3 of 3 cells short of 10 passes\n"
  })
}

test "open shifts count only when they're asked for" with scenarios {
  with_store(() => {
    run_all(["record mon a.log", "seal mon", "record tue b.log"])
    expect output("query 0 0 0 0 --need 3")
      == "0 0 2 needs 1\n1 of 1 cells short of 3 passes, not counting 1 open shift\n"
    expect output("query 0 0 0 0 --need 3 --include-open")
      == "0 0 3 ok\n0 of 1 cells short of 3 passes\n"
  })
}

test "large numbers are printed in plain digits" with scenarios {
  with_store(() => {
    _ = output("record mon", log_text(sweep((1, 1, 347, 10), [1])))
    expect output("seal mon") == "mon: sealed with 3470 passes\n"
    expect output("query 1 1 347 10 --need 1000 --show summary")
      == "3470 of 3470 cells short of 1000 passes\n"
  })
}

test "the ends of the grid can be reported on, and nothing beyond them" with scenarios {
  with_store(() => {
    (low, high) = ("-2147483648", "2147483647")
    corners = ["{low} {low}", "{low} {high}", "{high} {low}", "{high} {high}"]
    _ = output("record mon", corners.map(corner => "{corner} 4294967295\n").join(""))
    run_all(["seal mon"])
    for corner in corners {
      expect output("query {corner} {corner} --need 1")
        == "{corner} 1 ok\n0 of 1 cells short of 1 pass\n"
    }

    expect output("query {low} {low} {high} {high} --need 1 --show summary")
      == "18446744073709551612 of 18446744073709551616 cells short of 1 pass\n"
    expect output("query {low} {low} {high} {high} --need 1 --show patches").lines()[0]
      == "{low} {low} {high} {high} 18446744073709551612 needs 1"
    expect run_command("s query 0 0 2147483648 0 --need 1").exit_code == 2
    expect run_command("s query 0 0 1 1 --need 0").exit_code == 2
  })
}

// Has the area `road`, and an open shift that has finished all but five of its cells.
fn with_rolled_road(scene: fn()) {
  rows = ["222000001", "22221", "2222202", "210012222", "22222222222", "3222222222"]
  var log = List<Line>()
  for at, totals in rows {
    for x, digit in totals.bytes {
      for number in 1..=Int(digit - '0') { log.push((x, 5 - at, number)) }
    }
  }

  with_store(() => {
    expect output("record mon", log_text(log)) == "mon: 83 new, 0 repeated, 83 in the shift\n"
    expect output("area road", road) == "road: 44 cells\n"
    scene()
  })
}

test "a check's map has a space for each cell outside the area" with scenarios {
  with_rolled_road(() => {
    expect output("check road --need 2 --show map --include-open").lines() == [
      "5 ...        ",
      "4 ....1      ",
      "3 .....2.    ",
      "2 .1  1....  ",
      "1 ...........",
      "0 ..........2",
      "5 of 44 cells short of 2 passes",
    ]

    expect run_command("s check road --need 2 --include-open --stats").stderr
      == "read 1 of 1 blocks\n"
  })
}

test "a check's map fits the cells that the holes have left" with scenarios {
  with_store(() => {
    _ = output("area strip", "outline 0 9 9 9 9 10 0 10\nhole 1 0 20 0 20 20 -5 20 -5 9 1 9\n")
    expect output("check strip --need 1 --show map") == "9 11\n2 of 2 cells short of 1 pass\n"
  })
}

test "patches are joined by corners, but not through cells outside the area" with scenarios {
  with_rolled_road(() => {
    expect output("check road --need 2 --show patches --include-open").lines() == [
      "4 2 5 4 3 needs 2",
      "1 2 1 2 1 needs 1",
      "10 0 10 0 1 needs 2",
      "5 of 44 cells short of 2 passes",
    ]

    expect output("query 0 0 5 4 --need 2 --show patches --include-open")
      == "1 2 5 4 7 needs 2\n7 of 30 cells short of 2 passes\n"
    expect output("check road --need 1000 --show patches")
      == "0 0 10 5 44 needs 1000\n44 of 44 cells short of 1000 passes, not counting 1 open shift\n"
  })
}

test "a square a million cells wide isn't gone through cell by cell" with scenarios {
  with_store(() => {
    run_all(["record mon a.log", "seal mon"])
    square = "outline 0 0 1000000 0 1000000 1000000 0 1000000\n"
    expect output("area all", square) == "all: 1000002000001 cells\n"

    summary = "1000002000000 of 1000002000001 cells short of 2 passes\n"
    for command in ["check all", "query 0 0 1000000 1000000"] {
      expect output("{command} --need 2 --show summary") == summary
      expect output("{command} --need 2 --show patches")
        == "0 0 1000000 1000000 1000002000000 needs 2\n{summary}"
    }
  })
}

type Steps = List<Step> where it.size <= 20

test "after any commands, reports match a simple model" (
  steps: Steps,
  corners: (Near, Near, Near, Near),
  need: RunNumber,
) with scenarios {
  with_store(() => {
    var model = Model {}
    for step in steps { act(edit model, step.action()) }

    (x1, y1, x2, y2) = corners
    expect_reports_match(model, (x1, y1, x2, y2), need)
  })
}

type LargeStep =
  | record(Day, Offsets, Runs)
  | new_sealed_shift(Offsets, Runs)
  | seal(Day)
  | discard(Day)
  | refile(Day, Day)
  | merge
  | power_cut

type LargeSteps = List<LargeStep> where it.size <= 8
type LargeNeed = Int where 1 <= it <= 16

test "reports match the model when files have several blocks, anywhere on the grid" (
  site: Site,
  steps: LargeSteps,
  offsets: Offsets,
  need: LargeNeed,
) with scenarios {
  set_time_limit(120s)
  with_store(() => {
    // Whatever the steps are, a sealed file and an open one have two blocks each.
    var model = Model {}
    whole_site = site.corners((-reach, -reach, reach, reach))
    record_and_seal(edit model, "sun", sweep(whole_site, [1]))
    act(edit model, :record("mon", sweep(whole_site, [2])))
    expect run_command("s query 0 0 0 0 --need 1 --include-open --stats").stderr
      .ends_with(" of 4 blocks\n")

    for at, step in steps {
      match step {
        :record(day, ground, by) =>
          act(edit model, :record(day.name, sweep(site.corners(ground), by.numbers())))
        :new_sealed_shift(ground, by) =>
          record_and_seal(edit model, "day-{at}", sweep(site.corners(ground), by.numbers()))
        :seal(day) => act(edit model, :seal(day.name))
        :discard(day) => act(edit model, :discard(day.name))
        :refile(from, to) => act(edit model, :refile(from.name, to.name))
        :merge => act(edit model, :merge)
        :power_cut => act(edit model, :power_cut)
      }
    }

    expect_reports_match(model, site.corners(offsets), need)
  })
}

type Sketches = List<Sketch<Offset>> where 1 <= it.size <= 3
type Sweeps = List<(Offsets, Runs)> where it.size <= 4

test "checks of any area match the model, on files of several blocks, anywhere on the grid" (
  site: Site,
  sketches: Sketches,
  sweeps: Sweeps,
  need: RunNumber,
) with scenarios {
  set_time_limit(120s)
  with_store(() => {
    loops = sketches.map(sketch => sketch.placed((x, y) => (site.x + x, site.y + y)))
    cells = area_cells(loops)
    expect run_command("s area job", area_text(loops)).exit_code == Int(cells.is_empty())
    if cells.is_empty() { return }

    var model = Model {}
    record_and_seal(edit model, "sun", sweep(site.corners((-reach, -reach, reach, reach)), [1]))
    for (ground, by) in sweeps {
      act(edit model, :record("mon", sweep(site.corners(ground), by.numbers())))
    }

    expect output("areas") == "job {cells.size}\n"
    for (includes_open, flag) in [(false, ""), (true, " --include-open")] {
      for (view, expected) in model.reports_on(cells, need, includes_open) {
        expect output("check job --need {need} --show {view}{flag}") == expected
      }
    }
  })
}

// Patches wind about and join up the most when a little under half of the cells are short.
test "patches match the model on ground that's rolled at random" (seed: u64) with scenarios {
  with_store(() => {
    var rng = random.new(seed), model = Model {}, log = List<Line>()
    for line in sweep((-7, -7, 7, 7), [1, 2, 3, 4, 5]) {
      if rng.below(20) < 11 { log.push(line) }
    }

    record_and_seal(edit model, "mon", log)
    expect_reports_match(model, (-7, -9, 7, 7), 3)
  })
}
