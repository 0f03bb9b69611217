// Reads the results so far from one column of sheets that were saved as CSV.
import scan { Scanner }
import system
import ./results { how_to_write, read_one_result }
import ./review { Finding }
import ./rows { Unclear, next_row }

// Standard input has no file name. The headings are row 1.
pub data Place { file: Text?, row: Int }

pub type Mistake =
  | no_heading(name: Text)
  | repeated_heading(name: Text)
  | unclear(Unclear)
  | wrong_length(cells: Int, headings: Int)
  | unknown(cell: Text)
  | missing

pub data BadRow { place: Place, mistake: Mistake }

pub BadRow is Shown {
  fn text(self) -> LogLine {
    problem: LogLine = match @mistake {
      :no_heading(name) => "no column is headed \"{system.unquoted_line(name)}\""
      :repeated_heading(name) => "more than one column is headed \"{system.unquoted_line(name)}\""
      :unclear(why) => "{why}"
      :wrong_length(cells, headings) =>
        "it has {count_of(cells, "cell")}, but the sheet has {count_of(headings, "heading")}"
      :unknown(cell) => "{cell} isn't a result. {how_to_write}"
      :missing => "a result is missing, though a later file has one"
    }

    file = @place.file else return "row {@place.row}: {problem}"
    "{file}: row {@place.row}: {problem}"
  }
}

fn count_of(count: Int, noun: Str) -> LogLine { system.unquoted_line(count.with_noun(noun)) }

// The column with this heading, down each sheet in turn.
pub type Column {
  name: Text,
  pub readonly findings: List<Finding> = [],
  first_blank: Place? = none,
  cells: ProofOnly<List<Finding?>> = proof_only([]),  // There's one for each file, checked or not.
}
  // Each file's result is counted in that file's own place, and nothing else is counted.
  claim @findings.size <= @cells.size
  claim every at in 0..@cells.size { @cells[at] == @findings.get(at) }
  claim (@first_blank is none) == (@findings.size == @cells.size)

pub fn Column.new(take name: Text) -> Column { Column { name } }

pub fn Column.add_sheet(edit self, take file: Text?, text: Str) {
  // Each row that stands for a file has one cell under each heading.
  claim before Column.add_file {
    last read_row returned some(cells)
      and any Column.position_in(_, names, _) returned _ { cells.size == names.size }
  }

  var sheet = scan.new(text.trim_prefix("\u{feff}")), place = Place { file, row: 1 }
  headings = read_row(edit sheet, place) else []  // An empty sheet has no headings.
  position = @position_in(headings, place)
  loop {
    place.row += 1
    start = sheet.offset()
    cells = read_row(edit sheet, place) else return

    // A blank line is a file's row only if this column is all that the sheet has.
    if headings.size > 1 and sheet.text_since(start).trim().is_empty() { continue }
    if cells.size != headings.size {
      fail BadRow { place, mistake: :wrong_length(cells.size, headings.size) }
    }

    @add_file(read_cell(cells[position].trim(), place), place)
  }
}

// A result after a blank cell is refused, since it would be counted as the blank file's.
fn Column.add_file(edit self, finding: Finding?, place: Place) {
  claim fails == (finding is not none and (old @cells).has(none))
  claim if succeeds { @cells == old @cells + [finding] }

  if finding is some(found) {
    if @first_blank is some(blank) { fail BadRow { place: blank, mistake: :missing } }
    @findings.push(found)
  } else if @first_blank is none {
    @first_blank = place
  }

  @cells = proof_only(@cells + [finding])
}

fn read_row(edit sheet: Scanner, place: Place) -> List<Text>? {
  next_row(edit sheet) catch why { fail BadRow { place, mistake: :unclear(why) } }
}

fn Column.position_in(self, headings: [Text], place: Place) -> Int {
  position = headings.find_where(heading => @is_headed(heading))
    else fail BadRow { place, mistake: :no_heading(@name) }
  if headings[position + 1..].any(heading => @is_headed(heading)) {
    fail BadRow { place, mistake: :repeated_heading(@name) }
  }

  position
}

fn Column.is_headed(self, heading: Str) -> Bool {
  heading.trim().equals_no_case_ascii(@name.trim())
}

// It's none for a file that's still to be checked. A row stands for one file, so a run of marks
// such as xx is refused here.
fn read_cell(cell: Str, place: Place) -> Finding? {
  if cell.is_empty() { return none }
  read_one_result(cell) else fail BadRow { place, mistake: :unknown(cell) }
}
