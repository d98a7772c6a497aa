// Counts gene names. They match exactly, and each counts once however often it's given.

// A gene list, within the universe of genes that were measured.
pub type GeneList {
  universe: Set<Text>,
  // The list's genes that were measured, in the order in which it first gives them.
  listed: Set<Text>,
  // The rest of its genes, in the same order.
  pub readonly dropped: List<Text>,
}

// How many measured genes a category has, and which of them are in the list, in the list's order.
pub data Overlap { category_size: Size, shared: List<Text> }

pub fn GeneList.new(universe: [Str], list: [Str]) -> GeneList {
  measured = set_of(universe)
  given = set_of(list)
  GeneList {
    listed: given.intersection(measured),
    dropped: given.difference(measured).into_list(),
    universe: measured,
  }
}

pub fn GeneList.size(self) -> Size { @listed.size }

pub fn GeneList.universe_size(self) -> Size { @universe.size }

// The time goes by the size of the category, and not that of the list or the universe.
pub fn GeneList.overlap(self, category: [Text]) -> Overlap {
  members = Set.of(category).intersection(@universe)
  Overlap { category_size: members.size, shared: @listed.intersection(members).into_list() }
}

fn set_of(names: [Str]) -> Set<Text> {
  var set = Set<Text>()
  for name in names { set.add(name) }
  set
}
