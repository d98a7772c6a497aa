// Counts gene names. They match exactly, and each counts once however often it's given. An empty
// name is no gene.
part proofs/genes

// Whether `name` is a gene, and is among `names`.
pub spec fn has_gene(names: [Str], name: Str) -> Bool { name != "" and names.has(name) }

// Each of the genes once, in the order in which they first appear.
pub spec fn once_each(names: [Str]) -> [Str] {
  claim result.all_distinct(name => name)
  claim every name in names { name == "" or result.has(name) }
  claim every name in result { has_gene(names, name) }

  last = names.last() else return []
  earlier = once_each(names[..names.size - 1])
  if last == "" or earlier.has(last) { earlier } else { earlier + [last] }
}

// How many different genes of the universe are among `names`.
pub spec fn measured_count(universe: [Str], names: [Str]) -> Int {
  once_each(universe).count(gene => names.has(gene))
}

// How many different genes of the universe are in both the list and the category.
pub spec fn shared_count(universe: [Str], list: [Str], category: [Str]) -> Int {
  once_each(universe).count(gene => list.has(gene) and category.has(gene))
}

// Whether two lists differ only in their order, their repeats and their empty names.
pub spec fn are_same_genes(xs: [Str], ys: [Str]) -> Bool {
  (every x in xs { x == "" or ys.has(x) }) and every y in ys { y == "" or xs.has(y) }
}

// A gene list, within the universe of genes that were measured.
pub type GeneList {
  universe: Set<Text>,
  // The list's genes that were measured, in the order in which it first gives them.
  listed: Set<Text>,
  // The rest of its genes, in the same order.
  pub readonly dropped: List<Text>,
}

// How many measured genes a category has, and which of them are in the list, in the list's order.
pub data Overlap { category_size: Size, shared: List<Text> }

// Whether this was made from those names.
pub spec fn GeneList.is_of(self, universe: [Str], list: [Str]) -> Bool {
  (every name in universe { name == "" or @universe.has(name) })
    and (every gene in @universe { has_gene(universe, gene) })
    and (every gene in list { not @universe.has(gene) or @listed.has(gene) })
    and every gene in @listed { @universe.has(gene) and list.has(gene) }
}

pub spec fn GeneList.has_overlap(self, category: [Text], overlap: Overlap) -> Bool {
  overlap.category_size == @universe.keys().count(gene => category.has(gene))
    and overlap.shared.all_distinct(gene => gene)
    and every gene: Text {
      overlap.shared.has(gene) == (@listed.has(gene) and @universe.has(gene) and category.has(gene))
    }
}

pub fn GeneList.new(universe: [Str], list: [Str]) -> GeneList {
  claim result.is_of(universe, list)
  claim result.dropped.all_distinct(gene => gene)
  claim every gene: Text {
    result.dropped.has(gene) == (has_gene(list, gene) and not universe.has(gene))
  }

  measured = genes_among(universe)
  given = genes_among(list)
  GeneList {
    listed: given.intersection(measured),
    dropped: given.difference(measured).into_list(),
    universe: measured,
  }
}

pub fn GeneList.size(self) -> Size { @listed.size }

pub fn GeneList.universe_size(self) -> Size { @universe.size }

// Without `inline`, a search through millions of names takes a fifth longer.
pub inline fn GeneList.is_measured(self, name: Str) -> Bool { @universe.has(name) }

// The time goes by the size of the category, and not that of the list or the universe.
pub fn GeneList.overlap(self, category: [Text]) -> Overlap {
  claim @has_overlap(category, result)

  members = Set.of(category).intersection(@universe)
  proof size_is_count(members.keys(), @universe.keys(), gene => category.has(gene))
  Overlap { category_size: members.size, shared: @listed.intersection(members).into_list() }
}

pub fn is_gene(name: Str) -> Bool { not name.is_empty() }

fn genes_among(names: [Str]) -> Set<Text> {
  claim every name in names { name == "" or result.has(name) }
  claim every gene in result { has_gene(names, gene) }

  var set = Set<Text>()
  for name in names {
    if is_gene(name) { set.add(name) }
  }

  set
}
