// The search as a plain recursion, for claims to compare with. It knows nothing of jobs, builds or
// timings, but only which sets are slow. A set is a list of indexes into the plan's flags.
import ./journal { Journal }
import ./subset { Subset, pieces_of }

// Of the sets that were measured, `slow` has just those that were judged slow.
pub spec fn agrees_with(slow: [List<Int>], journal: Journal) -> Bool {
  opaque
  every subset, _ in journal.latest {
    slow.has(subset.indexes) == (journal.verdict(subset) == :slow)
  }
}

pub spec fn plain_culprit(slow: [List<Int>], flag_count: Int) -> [Int] {
  narrowed(slow, range_list(0, flag_count), [[]], 2)
}

// `passed` has the sets that it has tried, and found not to be slow.
pub spec fn narrowed(slow: [List<Int>], suspect: [Int], passed: [[Int]], part_count: Int) -> [Int] {
  opaque

  decreases (suspect.size, max(suspect.size - part_count, 0))

  if has_each_smaller(passed, suspect) { return suspect }
  if not (2 <= part_count <= suspect.size) { return suspect }

  pieces = pieces_of(suspect, part_count)
  if pieces.find_where(piece => slow.has(piece)) is some(at) {
    next_count = if at < part_count { 2 } else { max(part_count - 1, 2) }
    narrowed(slow, pieces[at], passed + pieces[..at], next_count)
  } else if part_count < suspect.size {
    narrowed(slow, suspect, passed + pieces, min(2 * part_count, suspect.size))
  } else {
    suspect
  }
}

// From this state, the plain search would go on to its own culprit.
pub spec fn is_on_path(
  journal: Journal,
  flag_count: Int,
  suspect: [Int],
  passed: [[Int]],
  part_count: Int,
) -> Bool {
  opaque
  every slow: List<List<Int>> {
    if agrees_with(slow, journal) {
      narrowed(slow, suspect, passed, part_count) == plain_culprit(slow, flag_count)
    }
  }
}

// To stop at the first candidate that the journal calls slow is the plain search's next step.
pub proof fn stays_on_path(
  earlier: Journal,
  journal: Journal,
  flag_count: Int,
  suspect: [Int],
  passed: [[Int]],
  part_count: Int,
  candidates: [Subset],
  at: Int,
) {
  require is_on_path(earlier, flag_count, suspect, passed, part_count),
    journal.keeps_verdicts_of(earlier)
  require not has_each_smaller(passed, suspect), 2 <= part_count <= suspect.size
  require candidates.map(candidate => candidate.indexes) == pieces_of(suspect, part_count)
  require 0 <= at <= candidates.size
  require every i in 0..at { journal.verdict(candidates[i]) is some(:fast | :undecided) }
  require at == candidates.size or journal.verdict(candidates[at]) == :slow

  spec pieces = pieces_of(suspect, part_count)
  claim if at < candidates.size {
    is_on_path(
      journal,
      flag_count,
      pieces[at],
      passed + pieces[..at],
      if at < part_count { 2 } else { max(part_count - 1, 2) },
    )
  } else {
    is_on_path(journal, flag_count, suspect, passed + pieces, min(2 * part_count, suspect.size))
  }

  claim if at == candidates.size and part_count == suspect.size {
    has_each_smaller(passed + pieces, suspect)
  }

  if part_count == suspect.size { finest_cut(suspect) }
  prove every slow: List<List<Int>> {
    if agrees_with(slow, journal) { agrees_with(slow, earlier) }
  }

  prove every slow: List<List<Int>> {
    if agrees_with(slow, journal) {
      (pieces.find_where(piece => slow.has(piece)) else pieces.size) == at
    }
  } by {
    prove every i in 0..at { not slow.has(pieces[i]) } by {
      prove journal.latest.has(candidates[i]) and pieces[i] == candidates[i].indexes
    }

    if at < pieces.size {
      prove journal.latest.has(candidates[at])
        and pieces[at] == candidates[at].indexes
        and slow.has(pieces[at])
    }
  }
}

proof fn finest_cut(set: [Int]) {
  require set.size >= 2
  claim has_each_smaller(pieces_of(set, set.size), set)

  prove every index in 0..set.size {
    pieces_of(set, set.size)[if set.size == 2 { 1 - index } else { set.size + index }]
      == set.without(index)
  }
}

pub spec fn has_each_smaller(passed: [[Int]], set: [Int]) -> Bool {
  every index in 0..set.size { passed.has(set.without(index)) }
}
