import ./flag { numbered, texts_of }

fn cut(size: Size, part_count: Size) -> Text {
  letters = numbered(["a", "b", "c", "d", "e"])
  subsets = Subset.first(size).parts_and_complements(part_count)
  subsets.map(subset => texts_of(subset.flags(letters)).join("")).join(" ")
}

test cut {
  2, 2 => "a b"
  5, 2 => "abc de"
  3, 3 => "a b c bc ac ab"
  5, 3 => "ab cd e cde abe abcd"
}

test "a flag that's given twice is two flags" {
  flags = numbered(["-O2", "-g", "-O2"])
  expect texts_of(Subset.first(3).without(0).flags(flags)) == ["-g", "-O2"]
  expect texts_of(Subset.first(3).without(2).flags(flags)) == ["-O2", "-g"]
  expect Subset.first(1).flags(flags) != Subset.first(3).minus(Subset.first(2)).flags(flags)
}

test "the parts cover the set, and stay the same when one of them is dropped" {
  for size in 3..=20 {
    whole = Subset.first(size)
    for count in 3..=size {
      subsets = whole.parts_and_complements(count)
      expect subsets[..count].flat_map(part => copy part.indexes) == whole.indexes
      expect subsets.all(subset => 0 < subset.size() < size)

      for dropped in 0..count {
        again = subsets[count + dropped].parts_and_complements(count - 1)
        expect again[..count - 1] == subsets[..dropped] + subsets[dropped + 1..count]
      }
    }
  }
}

test "a part of a set is told apart from other copies of its flags" {
  last_three = Subset.first(4).without(0)
  part = last_three.select(Subset.first(3).without(1))
  expect part.indexes == [1, 3]
  expect Subset.first(4).minus(part).indexes == [0, 2]
}
