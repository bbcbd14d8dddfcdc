// Saving, listing and forgetting areas. reports.tests has what a check prints.
import server/scenarios { run_command, write_file }
import ../main { with_store }
import ./helpers { dot, failure, output, road, run_all, triangle, whole_state }

test "areas are listed oldest first, and one that's replaced keeps its place" with scenarios {
  with_store(() => {
    write_file("road.txt", road)
    expect output("area road road.txt") == "road: 44 cells\n"
    expect output("area dot -", dot) == "dot: 1 cell\n"
    expect output("area yard", "outline 1 1 100 1 100 20 1 20\n") == "yard: 2000 cells\n"
    expect output("area road", triangle) == "road: 6 cells\n"
    expect output("areas") == "road 6\ndot 1\nyard 2000\n"

    expect output("forget road") == ""
    expect run_command("s forget road") == failure(1, "there's no area road")
    expect run_command("s check road --need 1") == failure(1, "there's no area road")
    run_all(["area road road.txt", "init"])
    expect output("areas") == "dot 1\nyard 2000\nroad 44\n"

    files = [1, 2, 3, 4, 5].filter(id => scenarios.read_file_bytes("s/00000{id}.area") is not none)
    expect files == [2, 3, 5]
  })
}

test "areas and shifts leave each other alone, even under one name" with scenarios {
  with_store(() => {
    run_all(["record mon a.log", "seal mon", "record tue b.log"])
    before = whole_state.map(command => run_command(command))
    expect run_command("s forget tue") == failure(1, "there's no area tue")
    for name in ["mon", "tue", "wed"] { _ = output("area {name}", triangle) }
    run_all(["forget mon"])
    expect whole_state.map(command => run_command(command)) == before

    expect run_command("s seal wed") == failure(1, "there's no shift wed")
    run_all(["discard tue", "record wed a.log", "seal wed", "merge"])
    expect output("areas") == "tue 6\nwed 6\n"
  })
}
