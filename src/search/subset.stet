// A set of flags, and the ways to cut one into smaller sets.
pub module

// It holds positions on the command line and not texts, since a flag may be given twice.
pub type Subset { pub readonly positions: List<Size> }
  // The flags are in their command-line order, and none is repeated.
  claim every i in 1..@positions.size { @positions[i - 1] < @positions[i] }

pub Subset is Equal

pub spec fn Subset.is_first(self, count: Int) -> Bool {
  @positions.size == count and every i in 0..count { @positions[i] == i }
}

pub fn Subset.first(count: Size) -> Subset {
  claim result.is_first(count)

  Subset { positions: List.filled_by(count, i => i) }
}

pub fn Subset.size(self) -> Size { @positions.size }

pub spec fn Subset.picked_from(self, all_flags: [Text]) -> [Text] {
  @positions.map(position => all_flags.get(position) else "")
}

pub fn Subset.flags(self, all_flags: [Text]) -> List<Text> {
  claim result == @picked_from(all_flags)
  claim result.size == @size()
  claim every i in 0..@size() { result[i] == all_flags[@positions[i]] }

  @positions.map(position => all_flags[position])
}

// Returns the set without the flag that's at this index within it.
pub fn Subset.without(self, index: Size) -> Subset {
  require index < @size()
  claim result.positions == @positions[..index] + @positions[index + 1..]

  @outside(index, index + 1)
}

fn Subset.inside(self, from: Size, to: Size) -> Subset {
  Subset { positions: copy @positions[from..to] }
}

fn Subset.outside(self, from: Size, to: Size) -> Subset {
  require from <= to <= @size()

  Subset { positions: @positions[..from] + @positions[to..] }
}

// Cuts the set into nearly equal parts. Returns each part, and then the rest of the set without
// each part. The longer parts come first, so that when one is dropped and what's left is cut into
// one part fewer, the same parts come out, and needn't be measured again.
pub fn Subset.parts_and_complements(self, part_count: Size) -> List<Subset> {
  require 2 <= part_count <= @size()

  starts = List.filled_by(part_count + 1, part => {
    part * (@size() / part_count) + min(part, @size() % part_count)
  })

  parts = List.filled_by(part_count, part => @inside(starts[part], starts[part + 1]))
  if part_count == 2 { return parts }  // Each half is the other's complement.
  parts + List.filled_by(part_count, part => @outside(starts[part], starts[part + 1]))
}
