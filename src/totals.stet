// Counts the passes of each cell.
import ./passes { Pass, is_set }

pub data Total { key: u64, count: Size }

// Has an entry for each cell that has a pass, in Z-order.
pub type Totals {
  pub readonly cells: List<Total> = [],
  last: Pass? = none,
  pub readonly counted: ProofOnly<List<Pass>> = proof_only([]),
}
  // A cell's total is how many different passes of that cell were added.
  claim is_set(@counted) and @last == @counted.last()
  claim every key: u64 { @count_at(key) == @counted.count(pass => pass.key == key) }
  claim every total in @cells {
    any pass in @counted { pass.key == total.key }
  }
  claim if @last is some(pass) {
    @cells.last() is some(total) and total.key == pass.key
  } else {
    @cells.is_empty()
  }
  claim every i in 1..@cells.size { @cells[i - 1].key < @cells[i].key }

pub fn Totals.new() -> Totals { Totals {} }

pub spec fn Totals.count_at(self, key: u64) -> Int { count_in(@cells, key) }

pub spec fn count_in(cells: [Total], key: u64) -> Int {
  cells.sum(total => if total.key == key { total.count } else { 0 })
}

// Passes have to ascend, so none can be added twice.
pub fn Totals.add(edit self, pass: Pass) {
  claim @counted == old @counted + [pass]
  claim every key: u64 {
    @count_at(key) == (old self).count_at(key) + Int(key == pass.key)
  }

  if @last is some(last) and pass <= last { panic("a pass is repeated or out of order") }

  if @last?.key == pass.key {
    @cells[@cells.size - 1].count += 1
  } else {
    @cells.push(Total { key: pass.key, count: 1 })
  }

  @last = pass
  @counted = proof_only(@counted + [pass])
}

pub fn Totals.add_all(edit self, passes: [Pass]) {
  claim @counted == old @counted + passes

  for pass in passes { @add(pass) }
}

pub proof fn cells_ascend(totals: Totals) {
  claim totals.cells.strictly_sorted((a, b) => a.key < b.key)
}

// A cell's total is the count in its entry, or 0 if it has none.
pub proof fn entries_are_the_totals(totals: Totals, key: u64) {
  claim every total in totals.cells {
    if total.key == key { totals.count_at(key) == total.count }
  }

  claim totals.count_at(key) == 0 or any total in totals.cells { total.key == key }

  cells_ascend(totals)
}
