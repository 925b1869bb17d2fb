// Why `plan` is right: what its links and its queue mean, and how each step keeps that true.
part of thinning

spec fn is_older_link(holdings: [Holding], gone: [Size], at: Int, link: Size?) -> Bool {
  if link is some(older) {
    older < at
      and is_edge(holdings, gone, at, older)
      and every j in older + 1..at { not is_edge(holdings, gone, at, j) }
  } else {
    every j in 0..at { not is_edge(holdings, [], at, j) }
  }
}

spec fn is_newer_link(holdings: [Holding], gone: [Size], at: Int, link: Size?) -> Bool {
  if link is some(newer) {
    newer > at
      and is_edge(holdings, gone, at, newer)
      and every j in at + 1..newer { not is_edge(holdings, gone, at, j) }
  } else {
    every j in at + 1..holdings.size { not is_edge(holdings, [], at, j) }
  }
}

// Each usable build that's still held is linked to the nearest such build on each side.
spec fn are_linked(holdings: [Holding], gone: [Size], neighbors: [Neighbors]) -> Bool {
  neighbors.size == holdings.size and every at in 0..holdings.size {
    if not holdings[at].is_usable {
      neighbors[at].older is none and neighbors[at].newer is none
    } else {
      gone.has(at)
        or (is_older_link(holdings, gone, at, neighbors[at].older)
          and is_newer_link(holdings, gone, at, neighbors[at].newer))
    }
  }
}

spec fn is_unlinked(was: [Neighbors], at: Size, now: [Neighbors]) -> Bool {
  at < was.size and now.size == was.size and every j in 0..was.size {
    now[j].older == (if was[at].newer == j { was[at].older } else { was[j].older })
      and now[j].newer == (if was[at].older == j { was[at].newer } else { was[j].newer })
  }
}

spec fn has_gap(holdings: [Holding], neighbors: [Neighbors], at: Int) -> Bool {
  is_inner(holdings, at)
    and not holdings[at].is_protected
    and (not holdings[at].is_usable
      or (at < neighbors.size
        and neighbors[at].older is not none
        and neighbors[at].newer is not none))
}

spec fn change_at(holdings: [Holding], link: Size?) -> Int {
  if link is some(at) and at < holdings.size { holdings[at].change } else { 0 }
}

spec fn linked_gap(holdings: [Holding], neighbors: [Neighbors], at: Int) -> Int {
  if 0 <= at < holdings.size and at < neighbors.size and holdings[at].is_usable {
    change_at(holdings, neighbors[at].newer) - change_at(holdings, neighbors[at].older)
  } else {
    0
  }
}

// A candidate's gap may be out of date, but is never too wide.
spec fn is_sound(holdings: [Holding], neighbors: [Neighbors], candidate: Candidate) -> Bool {
  candidate.at < holdings.size
    and candidate.change == holdings[candidate.at].change
    and candidate.gap <= linked_gap(holdings, neighbors, candidate.at)
}

spec fn times_queued(queue: [Candidate], at: Int) -> Int { queue.count(it => it.at == at) }

spec fn bytes_queued(holdings: [Holding], queue: [Candidate]) -> Int {
  queue.sum(it => size_at(holdings, it.at))
}

// The queue has one candidate for each build that may go, and hasn't yet.
spec fn is_queue(
  holdings: [Holding],
  gone: [Size],
  neighbors: [Neighbors],
  queue: [Candidate],
) -> Bool {
  (every it in queue { is_sound(holdings, neighbors, it) }) and every at: Size {
    times_queued(queue, at) == if may_go(holdings, at) and not gone.has(at) { 1 } else { 0 }
  }
}

proof fn linking(holdings: [Holding], last_usable: Size?, at: Size) {
  require is_in_order(holdings), at < holdings.size, holdings[at].is_usable
  require if last_usable is some(last) { last < at and holdings[last].is_usable }
  require every j in 0..at {
    if holdings[j].is_usable { last_usable is some(last) and j <= last }
  }

  claim if last_usable is some(last) and holdings[last].platform == holdings[at].platform {
    is_older_link(holdings, [], at, last) and is_newer_link(holdings, [], last, at)
  } else {
    is_older_link(holdings, [], at, none)
      and if last_usable is some(last) { is_newer_link(holdings, [], last, none) }
  }
}

proof fn links_show_what_may_go(
  holdings: [Holding],
  gone: [Size],
  neighbors: [Neighbors],
  at: Size,
) {
  require are_linked(holdings, gone, neighbors), at < holdings.size, not gone.has(at)
  claim has_gap(holdings, neighbors, at) == may_go(holdings, at)
}

proof fn links_show_the_gap(
  holdings: [Holding],
  gone: [Size],
  neighbors: [Neighbors],
  at: Size,
  width: Int,
) {
  require is_in_order(holdings), are_linked(holdings, gone, neighbors)
  require may_go(holdings, at), not gone.has(at)
  claim leaves_at_most(holdings, gone, at, width) == (linked_gap(holdings, neighbors, at) <= width)
}

proof fn unlinking(
  holdings: [Holding],
  gone: [Size],
  was: [Neighbors],
  at: Size,
  now: [Neighbors],
) {
  require are_linked(holdings, gone, was), is_unlinked(was, at, now)
  require may_go(holdings, at), not gone.has(at)
  claim are_linked(holdings, gone + [at], now)
}

proof fn adding(holdings: [Holding], rest: [Candidate], candidate: Candidate, queue: [Candidate]) {
  require is_permutation(queue, rest + [candidate])
  claim every it in queue { it == candidate or rest.has(it) }
  claim queue.has(candidate) and every it in rest { queue.has(it) }
  claim bytes_queued(holdings, queue)
    == bytes_queued(holdings, rest) + size_at(holdings, candidate.at)
  claim every at: Size {
    times_queued(queue, at) == times_queued(rest, at) + if at == candidate.at { 1 } else { 0 }
  }
}

proof fn popping(
  holdings: [Holding],
  gone: [Size],
  neighbors: [Neighbors],
  queue: [Candidate],
  first: Candidate,
  rest: [Candidate],
) {
  require is_queue(holdings, gone, neighbors, queue), is_permutation(queue, rest + [first])
  claim may_go(holdings, first.at)
    and not gone.has(first.at)
    and is_sound(holdings, neighbors, first)
  claim is_queue(holdings, gone + [first.at], neighbors, rest)
  claim bytes_queued(holdings, queue) == bytes_queued(holdings, rest) + size_at(holdings, first.at)

  adding(holdings, rest, first, queue)
}

proof fn requeuing(
  holdings: [Holding],
  gone: [Size],
  neighbors: [Neighbors],
  rest: [Candidate],
  candidate: Candidate,
  queue: [Candidate],
) {
  require is_queue(holdings, gone + [candidate.at], neighbors, rest),
    is_permutation(queue, rest + [candidate])
  require may_go(holdings, candidate.at),
    not gone.has(candidate.at),
    is_sound(holdings, neighbors, candidate)
  claim is_queue(holdings, gone, neighbors, queue)
  claim bytes_queued(holdings, queue)
    == bytes_queued(holdings, rest) + size_at(holdings, candidate.at)
}

// Gaps only grow, so the candidates that are left stay sound.
proof fn removing(
  holdings: [Holding],
  gone: [Size],
  was: [Neighbors],
  at: Size,
  now: [Neighbors],
  rest: [Candidate],
) {
  require is_in_order(holdings), are_linked(holdings, gone, was), is_unlinked(was, at, now)
  require may_go(holdings, at), not gone.has(at), is_queue(holdings, gone + [at], was, rest)
  claim is_queue(holdings, gone + [at], now, rest)

  prove every j in 0..holdings.size { linked_gap(holdings, was, j) <= linked_gap(holdings, now, j) }
}

// If the first candidate is up to date, no build would leave a narrower gap.
proof fn first_is_next(
  holdings: [Holding],
  gone: [Size],
  neighbors: [Neighbors],
  queue: [Candidate],
  first: Candidate,
) {
  require is_in_order(holdings), are_linked(holdings, gone, neighbors)
  require is_queue(holdings, gone, neighbors, queue), every other in queue { not (other < first) }
  require may_go(holdings, first.at), not gone.has(first.at), is_sound(holdings, neighbors, first)
  require linked_gap(holdings, neighbors, first.at) <= first.gap
  claim is_next(holdings, gone, first.at)

  prove every other in 0..holdings.size {
    every width: Int {
      if may_go(holdings, other)
          and not gone.has(other)
          and leaves_at_most(holdings, gone, other, width) {
        wins_tie = holdings[first.at].change < holdings[other].change
          or (holdings[first.at].change == holdings[other].change and first.at <= other)
        leaves_at_most(holdings, gone, first.at, if wins_tie { width } else { width - 1 })
      }
    }
  } by {
    prove times_queued(queue, other) == 1
    prove any it in queue { it.at == other }
    links_show_the_gap(holdings, gone, neighbors, other, width)
  }
}
