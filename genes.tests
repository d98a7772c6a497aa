test "a repeated gene counts once, and one that wasn't measured is dropped" {
  list = GeneList.new(["a", "b", "c", "d", "a"], ["c", "x", "A", "c", "a", "x"])
  expect (list.size(), list.universe_size()) == (2, 4)
  expect list.dropped == ["x", "A"]
  expect list.overlap(["a", "x", "b", "c", "a"]) == Overlap { category_size: 3, shared: ["c", "a"] }
  expect list.overlap([]) == Overlap { category_size: 0, shared: [] }
}

test "names aren't trimmed or normalized, and an empty one is no gene" {
  list = GeneList.new(["\u{e9}", "a", ""], ["e\u{301}", "a ", ""])
  expect (list.size(), list.universe_size()) == (0, 2) and list.dropped == ["e\u{301}", "a "]
}

test "shared genes are in the list's order, whether the category is smaller or larger" {
  universe: List<Text> = List.filled_by(3000, i => "g{i}")
  given: List<Text> = List.filled_by(1000, i => "g{i * 1237 % 3000}")
  category = universe[..each(20, 900, 3000)]
  overlap = GeneList.new(universe, given).overlap(category)
  expect overlap.shared == given.filter(gene => category.has(gene))
}
