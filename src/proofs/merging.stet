// Why each batch of a merge loses no pass, and comes after the batches before it.
part of merging

spec fn has_what_was_taken(given: [Pass], sources: [Source]) -> Bool {
  every pass: Pass {
    given.has(pass) == any i in 0..sources.size { sources[i].taken.has(pass) }
  }
}

spec fn is_in_order(given: [Pass], sources: [Source]) -> Bool {
  is_set(given) and every source in sources {
    every pass in given { source.is_past(pass) }
  }
}

spec fn are_sets(sources: [Source]) -> Bool {
  every source in sources { is_set(source.seen()) }
}

spec fn are_after_taking(now: [Source], was: [Source], limit: Pass) -> Bool {
  now.size == was.size and every i in 0..now.size { now[i].is_after_taking(was[i], limit) }
}

spec fn is_all_up_to(batch: [Pass], sources: [Source], limit: Pass) -> Bool {
  every pass: Pass {
    batch.has(pass) == any i in 0..sources.size { sources[i].waiting_up_to(limit).has(pass) }
  }
}

proof fn taking_adds_the_batch(
  was: [Source],
  now: [Source],
  limit: Pass,
  given: [Pass],
  batch: [Pass],
) {
  require are_after_taking(now, was, limit), is_all_up_to(batch, was, limit)
  require has_what_was_taken(given, was)
  claim has_what_was_taken(given + batch, now)
}

proof fn taking_keeps_the_order(
  was: [Source],
  now: [Source],
  limit: Pass,
  given: [Pass],
  batch: [Pass],
) {
  require are_after_taking(now, was, limit), is_all_up_to(batch, was, limit)
  require every source in was { source.reaches(limit) }
  require if are_sets(was) { is_set(batch) and is_in_order(given, was) }
  claim if are_sets(now) { is_in_order(given + batch, now) }

  if are_sets(now) {
    prove are_sets(was)
    prove every next in batch {
      next <= limit and every pass in given { pass < next }
    }
  }
}
