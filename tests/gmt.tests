import fisher { Category, GmtError, parse_gmt }

test "descriptions, empty lines, empty genes and carriage returns are ignored" {
  expect parse_gmt("A\tabout A\tg1\t\tg2\t\r\n\r\nB\t\tg3\nC\tnone") == [
    Category { name: "A", genes: ["g1", "g2"] },
    Category { name: "B", genes: ["g3"] },
    Category { name: "C", genes: [] },
  ]
}

test "a text with only empty lines has no categories" {
  expect parse_gmt(each("", "\n", "\r", "\r\n\n\r")).is_empty()
}

expect parse_gmt("A\tx\tg1\r") == [Category { name: "A", genes: ["g1"] }]
expect parse_gmt("A\t") == [Category { name: "A", genes: [] }]

test "spaces at the ends of a field are ignored, and those inside it stay" {
  expect parse_gmt(" cell cycle \tabout\t g1\t \tg 2 \n  \n")
    == [Category { name: "cell cycle", genes: ["g1", "g 2"] }]
  expect parse_gmt(" \tx\tg1") fails GmtError { line: 1, problem: :empty_name }
}

test "nothing else is trimmed or dropped" {
  expect parse_gmt("\u{feff}A\u{a0}\tx\t\u{c}\tg\u{c}1\tg2\tg2\tg3\u{85}\n")
    == [Category { name: "\u{feff}A\u{a0}", genes: ["\u{c}", "g\u{c}1", "g2", "g2", "g3\u{85}"] }]
}

test "the first line with no tab or no name is refused by its number" {
  expect parse_gmt("A\tx\tg1\n\nB g2 g3\n") fails GmtError { line: 3, problem: :no_tab }
  expect parse_gmt("\tx\tg1") fails GmtError { line: 1, problem: :empty_name }
  expect parse_gmt("\r\n\t\r\nB") fails GmtError { line: 2, problem: :empty_name }
  expect parse_gmt("A\tx\n \n\t") fails GmtError { line: 3, problem: :empty_name }
  expect parse_gmt("A\tx\n\u{c}\n\t") fails GmtError { line: 2, problem: :no_tab }
}

test "a refused line's number counts every kind of ending, and CR LF as one" {
  expect parse_gmt("A\tx\tg1\rB\tx\r\n\rC") fails GmtError { line: 4, problem: :no_tab }
  expect parse_gmt("A\tx\r\r\nB") fails GmtError { line: 3, problem: :no_tab }
}

fn refusal(text: Str) -> Text {
  _ = parse_gmt(text) catch e { return "{e}" }
  "accepted"
}

expect "{GmtError { line: 3, problem: :no_tab }}" == "line 3 of the gene sets has no tab"
expect refusal("A\tx\n\tx") == "line 2 of the gene sets has an empty name"

type Spaces = Int where 0 <= it <= 3

// A field, and the spaces around it.
data Field { before: Spaces, text: Text, after: Spaces }

// Any text that can be a name: it isn't empty, and has no separator, nor a space at either end.
fn Field.name(self) -> Text {
  name = @text.replace("\t", "").replace("\n", "").replace("\r", "")
  if name.is_empty() or name.starts_with(" ") or name.ends_with(" ") { ".{name}." } else { name }
}

fn Field.written(self) -> Text { " ".repeat(@before) + @name() + " ".repeat(@after) }

table Ending | characters: Str {
  lf         | "\n"
  cr         | "\r"
  cr_lf      | "\r\n"
}

// A line with no category.
data Blank { spaces: Spaces, ending: Ending }

// A category's line, and any blank ones before it.
data Line {
  before: List<Blank>,
  name: Field,
  description: Field,
  genes: List<Field>,
  // Gene fields that have only spaces.
  empty_genes: List<Spaces>,
  ending: Ending,
}

fn Line.category(self) -> Category {
  Category { name: @name.name(), genes: @genes.map(gene => gene.name()) }
}

fn Line.written(self) -> Text {
  blanks = @before.map(blank => " ".repeat(blank.spaces) + blank.ending.characters)
  fields = [@name.written(), @description.written()]
    + @empty_genes.map(spaces => " ".repeat(spaces))
    + @genes.map(gene => gene.written())
  blanks.join("") + fields.join("\t") + @ending.characters
}

test "what's written reads back, whatever its line endings and spaces" (lines: List<Line>) {
  text = lines.map(line => line.written()).join("")
  expect parse_gmt(each(text, text.trim_chars(ascii_set("\r\n"))))
    == lines.map(line => line.category())
}

test "a refused line's number is one more than the endings before it" (lines: List<Line>) {
  endings = lines.flat_map(line => line.before.map(blank => blank.ending) + [line.ending])
  text = lines.map(line => line.written()).join("")

  // An empty line's line feed makes one ending with a carriage return that's just before it.
  merged = text.count("\r\n") - endings.count(ending => ending is :cr_lf)
  expect parse_gmt("{text}no tab") fails GmtError {
    line: endings.size - merged + 1,
    problem: :no_tab,
  }
}
