import fisher { Category, GmtError, parse_gmt }

test "descriptions, empty lines, empty genes and carriage returns are ignored" {
  expect parse_gmt("A\tabout A\tg1\t\tg2\t\r\n\r\nB\t\tg3\nC\tnone") == [
    Category { name: "A", genes: ["g1", "g2"] },
    Category { name: "B", genes: ["g3"] },
    Category { name: "C", genes: [] },
  ]
}

test "a text with only empty lines has no categories" {
  expect parse_gmt(each("", "\n", "\r", "\r\n\n\r")).is_empty()
}

expect parse_gmt("A\tx\tg1\r") == [Category { name: "A", genes: ["g1"] }]
expect parse_gmt("A\t") == [Category { name: "A", genes: [] }]

test "nothing else is trimmed or dropped" {
  expect parse_gmt("\u{feff}A \tx\t \tg\r1\tg2\tg2\tg3\r\r\n")
    == [Category { name: "\u{feff}A ", genes: [" ", "g\r1", "g2", "g2", "g3\r"] }]
}

test "the first line with no tab or no name is refused by its number" {
  expect parse_gmt("A\tx\tg1\n\nB g2 g3\n") fails GmtError { line: 3, problem: :no_tab }
  expect parse_gmt("\tx\tg1") fails GmtError { line: 1, problem: :empty_name }
  expect parse_gmt("\r\n\t\r\nB") fails GmtError { line: 2, problem: :empty_name }
  expect parse_gmt("A\tx\n \n\t") fails GmtError { line: 2, problem: :no_tab }
}

test "a refused line's number counts every kind of ending, and CR LF as one" {
  expect parse_gmt("A\tx\tg1\rB\tx\r\n\rC") fails GmtError { line: 4, problem: :no_tab }
  expect parse_gmt("A\tx\r\r\nB") fails GmtError { line: 3, problem: :no_tab }
}

expect "{GmtError { line: 3, problem: :no_tab }}" == "line 3 of the gene sets has no tab"

// Any text that can be a name: it isn't empty, and holds no separator.
fn field(text: Str) -> Text { "{text.replace("\t", "").replace("\n", "")}." }

test "what's written reads back" (given: List<Category>, description: Text, is_windows: Bool) {
  categories = given.map(each => Category { name: field(each.name), genes: each.genes.map(field) })
  lines = categories.map(each => "{each.name}\t{field(description)}\t{each.genes.join("\t")}")
  expect parse_gmt(lines.join(if is_windows { "\r\n" } else { "\n" })) == categories
}
