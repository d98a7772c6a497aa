// Reads categories from gene set text, in the GMT format.
part of fisher

// Why a line of gene set text was refused. Lines count from 1, empty ones included.
pub data GmtError { line: Size, problem: GmtProblem }

pub type GmtProblem = no_tab | empty_name

pub GmtError is Shown {
  fn text(self) -> Text {
    match @problem {
      :no_tab => "line {@line} of the gene sets has no tab"
      :empty_name => "line {@line} of the gene sets has an empty name"
    }
  }
}

// Reads a category from each line: its name, a description that's ignored and then any genes, all
// separated by tabs. Spaces at both ends of a field are ignored, and so are lines and gene fields
// that are then empty.
pub fn parse_gmt(text: Str) -> List<Category> fails GmtError {
  var categories = List<Category>()
  for at, line in lines_of(text) {
    if line.trim_chars(" ").is_empty() { continue }
    fields = line.split('\t').map(field => field.trim_chars(" "))
    if fields.size < 2 { fail GmtError { line: at + 1, problem: :no_tab } }
    if fields[0].is_empty() { fail GmtError { line: at + 1, problem: :empty_name } }
    genes = fields[2..].filter(gene => not gene.is_empty()).map(gene => copy gene)
    categories.push(Category { name: fields[0], genes })
  }

  categories
}

// A line ends at LF, at CR, or at CR LF, which is one ending. `Str.lines` doesn't end one at a CR.
fn lines_of(text: Str) -> List<Str> {
  text.split('\n').list().flat_map(part => part.trim_suffix("\r").split('\r').list())
}
