// Passes, and sets of them. A set is a list in ascending order, so it can't hold a pass twice.

// One run of a roller over one cell. Two passes with the same fields are the same pass.
pub data Pass {
  key: u64,
  shift: u32,
  number: u32,  // which run of the shift it was
}

pub Pass is Ordered

pub spec fn is_set(passes: [Pass]) -> Bool { passes.strictly_sorted((a, b) => a < b) }

pub fn into_set(take passes: List<Pass>) -> List<Pass> {
  claim is_set(result)
  claim every pass: Pass { result.has(pass) == (old passes).has(pass) }

  var set = passes
  set.sort()
  set.dedup()
  set
}

// Returns each pass that is in either set, once.
pub fn union(left: [Pass], right: [Pass]) -> List<Pass> {
  claim if is_set(left) and is_set(right) { is_set(result) }
  claim every pass: Pass { result.has(pass) == (left.has(pass) or right.has(pass)) }

  var both = List<Pass>(), i = 0, j = 0
  both.reserve(left.size + right.size)
  while i < left.size and j < right.size {
    invariant if is_set(left) and is_set(right) {
      is_set(both) and every done in both {
        (i == left.size or done < left[i]) and (j == right.size or done < right[j])
      }
    }

    next = if right[j] < left[i] { right[j] } else { left[i] }
    both.push(next)
    if left[i] == next { i += 1 }
    if right[j] == next { j += 1 }
  }

  both.extend(left[i..])
  both.extend(right[j..])
  both
}
