// A set of flags, and the ways to cut one into smaller sets.
pub module

import ./flag { Flag }

// It holds indexes into a plan's flags, and not texts, since a flag may be given twice. An index
// isn't a `Flag.position`, since a plan leaves out those of --always, and a round's may lack more.
pub type Subset { pub readonly indexes: List<Size> }
  // The flags are in their command-line order, and none is repeated.
  claim every i in 1..@indexes.size { @indexes[i - 1] < @indexes[i] }

pub Subset is Equal

pub spec fn Subset.is_first(self, count: Int) -> Bool {
  @indexes.size == count and every i in 0..count { @indexes[i] == i }
}

pub fn Subset.first(count: Size) -> Subset {
  claim result.is_first(count)

  Subset { indexes: List.filled_by(count, i => i) }
}

// The references are the baseline, which has none of the flags, and the set with all of them.
pub spec fn Subset.is_none_or_all(self, flag_count: Int) -> Bool {
  @is_first(0) or @is_first(flag_count)
}

pub fn Subset.size(self) -> Size { @indexes.size }

pub spec fn Subset.is_within(self, other: Subset) -> Bool {
  every index in @indexes { other.indexes.has(index) }
}

pub spec fn Subset.picked_from(self, all_flags: [Flag]) -> [Flag] {
  @indexes.map(index => all_flags.get(index) else Flag { position: index, text: "" })
}

pub fn Subset.flags(self, all_flags: [Flag]) -> List<Flag> {
  claim result == @picked_from(all_flags)
  claim result.size == @size()
  claim every i in 0..@size() { result[i] == all_flags[@indexes[i]] }
  claim every flag in result { all_flags.has(flag) }

  @indexes.map(index => all_flags[index])
}

// Returns the set without one flag. Here `index` counts only the set's own flags.
pub fn Subset.without(self, index: Size) -> Subset {
  require index < @size()
  claim result.indexes == @indexes.without(index)

  @outside(index, index + 1)
}

pub fn Subset.with_one_flag_fewer(self) -> List<Subset> {
  claim result.size == @size()
  claim every index, subset in result { subset.indexes == @indexes.without(index) }

  List.filled_by(@size(), index => @without(index))
}

pub spec fn Subset.selected(self, inner: Subset) -> [Int] {
  inner.indexes.map(index => @indexes.get(index) else 0)
}

// `inner` has indexes into this set's own flags. Returns the same flags, indexed as this set's are.
pub fn Subset.select(self, inner: Subset) -> Subset {
  claim result.indexes == @selected(inner) and result.is_within(self)

  Subset { indexes: inner.indexes.map(index => @indexes[index]) }
}

pub fn Subset.minus(self, other: Subset) -> Subset {
  claim result.indexes == @indexes.filter(index => not other.indexes.has(index))

  dropped = Set.of(other.indexes)
  Subset { indexes: @indexes.filter(index => not dropped.has(index)) }
}

fn Subset.inside(self, from: Size, to: Size) -> Subset {
  Subset { indexes: copy @indexes[from..to] }
}

fn Subset.outside(self, from: Size, to: Size) -> Subset {
  require from <= to <= @size()

  Subset { indexes: @indexes[..from] + @indexes[to..] }
}

pub spec fn pieces_of(set: [Int], part_count: Int) -> [[Int]] {
  range_list(0, if part_count == 2 { 2 } else { 2 * part_count })
    .map(at => piece_of(set, part_count, at))
}

// The parts are numbered first, and then their complements.
pub spec fn piece_of(indexes: [Int], part_count: Int, at: Int) -> [Int] {
  opaque

  claim if 2 <= part_count <= indexes.size and 0 <= at < 2 * part_count {
    0 < result.size < indexes.size
  }

  claim if 2 <= part_count <= indexes.size and part_count <= at < 2 * part_count {
    result.size >= part_count - 1
  }

  if not (2 <= part_count <= indexes.size and 0 <= at < 2 * part_count) { return [] }
  part = if at < part_count { at } else { at - part_count }
  proof parts_fit(indexes.size, part_count, part)
  from = start_of(part, indexes.size, part_count)
  to = start_of(part + 1, indexes.size, part_count)
  if at < part_count { indexes[from..to] } else { indexes[..from] + indexes[to..] }
}

spec fn start_of(part: Int, size: Int, part_count: Int) -> Int {
  if part_count <= 0 { 0 } else { part * (size / part_count) + min(part, size % part_count) }
}

// Each part has a flag, and leaves one for each of the others.
proof fn parts_fit(size: Int, part_count: Int, part: Int) {
  require 0 <= part < part_count <= size
  claim part <= start_of(part, size, part_count) < start_of(part + 1, size, part_count)
  claim start_of(part + 1, size, part_count) <= size - (part_count - part - 1)

  prove size / part_count >= 1
  prove (part_count - part - 1) * (size / part_count) >= part_count - part - 1
}

// Cuts the set into nearly equal parts. Returns each part, and then the rest of the set without
// each part. The longer parts come first, so that when one is dropped and what's left is cut into
// one part fewer, the same parts come out, and needn't be measured again.
pub fn Subset.parts_and_complements(self, part_count: Size) -> List<Subset> {
  require 2 <= part_count <= @size()
  claim result.size == if part_count == 2 { 2 } else { 2 * part_count }
  claim result.map(piece => piece.indexes) == pieces_of(@indexes, part_count)
  claim every at, piece in result { piece.indexes == piece_of(@indexes, part_count, at) }
  claim every piece in result { 0 < piece.size() < @size() }
  claim every piece in result[part_count..] { piece.size() >= part_count - 1 }

  // The finest cut has every set with one flag fewer.
  claim if part_count == @size() {
    every index in 0..@size() {
      any piece in result { piece.indexes == @indexes.without(index) }
    }
  }

  prove every part in 0..part_count {
    start_of(part, @size(), part_count) < start_of(part + 1, @size(), part_count)
  } by {
    parts_fit(@size(), part_count, part)
  }

  starts = List.filled_by(part_count + 1, part => {
    part * (@size() / part_count) + min(part, @size() % part_count)
  })

  parts = List.filled_by(part_count, part => @inside(starts[part], starts[part + 1]))
  if part_count == 2 { return parts }  // Each half is the other's complement.
  parts + List.filled_by(part_count, part => @outside(starts[part], starts[part + 1]))
}
