// Works out which column each cell of a page starts in, as a browser lays its tables out.
import html { Tag }
import xxh
import ./blocks { Place }
import ./elements

// A browser takes any larger span for these.
const max_colspan = 1000
const max_rowspan = 65_534

// A cell's position in the page's list of cells.
pub type CellId = Size

data Cell { grid: Size, column: Int, band: Int }

// Columns that a cell has taken from the rows below it.
data Overhang { start: Int, end: Int, last_row: Int }

data Grid {
  outer_cell: CellId?,
  is_layout: Bool = false,  // it holds the page's <h1> or <main>
  open_cell: CellId? = none,
  is_in_row: Bool = false,
  row: Int = 0,
  band: Int = 0,
  column: Int = 0,                 // the first that the row hasn't come to
  overhangs: List<Overhang> = [],  // from left to right
  passed: Size = 0,                // how many of those the row has come to
}

pub type Tables {
  grids: List<Grid> = [],
  open: List<Size> = [],  // outermost first
  cells: List<Cell> = [],
  bands: Int = 0,
}

pub fn Tables.new() -> Tables { Tables {} }

// The innermost cell that's open.
pub fn Tables.cell(self) -> CellId? {
  grid = @grids[try @open.last()]
  grid.open_cell else grid.outer_cell
}

pub fn Tables.start(edit self, tag: Tag) {
  if tag.name == "table" {
    @grids.push(Grid { outer_cell: @cell() })
    @open.push(@grids.size - 1)
  }

  at = copy (@open.last() else return)
  edit grid = @grids[at]
  if elements.is_row_group(tag.name) { grid.end_group() }

  is_cell = tag.name is "td" | "th"
  if tag.name == "tr" or (is_cell and not grid.is_in_row) { grid.start_row(edit @bands) }
  if is_cell {
    grid.open_cell = @cells.size
    @cells.push(Cell { grid: at, column: grid.add_cell(tag), band: grid.band })
  }

  if tag.name == "h1" or elements.is_main(tag) {
    for each in reverse @open {
      if replace(edit @grids[each].is_layout, true) { break }
    }
  }
}

pub fn Tables.end(edit self, name: Str) {
  edit grid = @grids[@open.last() else return]
  match name {
    "td" | "th" => grid.open_cell = none
    "tr" => grid.is_in_row = false
    "table" => _ = @open.pop()
    else => if elements.is_row_group(name) { grid.end_group() }
  }
}

fn Grid.end_group(edit self) {
  @is_in_row = false
  @overhangs.clear()
}

fn Grid.start_row(edit self, edit bands: Int) {
  row = @row + 1
  @overhangs.retain(overhang => overhang.last_row >= row)
  if @overhangs.is_empty() {
    bands += 1
    @band = bands
  }

  @is_in_row = true
  @row = row
  @column = 0
  @passed = 0
}

// Returns the column that it starts in.
fn Grid.add_cell(edit self, tag: Tag) -> Int {
  while @overhangs.get(@passed) is some(next) and next.start <= @column {
    @column = max(@column, next.end)
    @passed += 1
  }

  start = @column
  @column += max(span(tag, "colspan", max_colspan), 1)
  rows = span(tag, "rowspan", max_rowspan)
  if rows != 1 {
    // A span of 0 lasts to the end of its group of rows.
    last_row = if rows == 0 { Int.max_value() } else { @row + rows - 1 }
    @overhangs.insert(@passed, Overhang { start, end: @column, last_row })
  }

  start
}

const digits = ascii_set_where(c => c.is_digit())

fn span(tag: Tag, name: Str, most: Int) -> Int {
  value = (tag.get(name) else return 1).trim_start().trim_prefix("+")
  number = value[..value.skip(0, digits)]
  if number.is_empty() { return 1 }
  min(number.to_int() else most, most)
}

// Each cell's place, which is none in a table that only lays the page out.
pub fn Tables.places(self) -> List<Place?> {
  var places = List<Place?>()
  for cell in @cells {
    grid = @grids[cell.grid]
    if grid.is_layout {
      places.push(none)
      continue
    }

    outer = if grid.outer_cell is some(id) { places[id] } else { none }
    around = outer else Place { depth: 0, columns: 0, band: cell.band }
    columns = xxh.xxh64(u64(cell.column).le_bytes(), around.columns)
    places.push(Place { depth: around.depth + 1, columns, band: around.band })
  }

  places
}

// The place of a block whose text is in these cells.
pub fn place_of(cells: [CellId], places: [Place?]) -> Frozen<Place>? {
  var place = try places[try cells.first()]
  for id in cells[1..] {
    if places[id] is some(next) {
      place.columns = xxh.xxh64(next.columns.le_bytes(), place.columns)
    }
  }

  Frozen.of(place)
}
