// Reads the lines that sacct and sinfo print: cells between | characters, below a header.

pub data BadLine { message: Text }

pub fn bad_line(message: Str) -> BadLine { BadLine { message } }

pub type Header { positions: Map<Text, Size>, width: Size }

pub fn Header.new(line: Str, required: [Str]) -> Header {
  names = line.split('|').list()
  missing = required.filter(name => not names.has(name))
  if not missing.is_empty() { fail bad_line("the header lacks {missing.join(", ")}") }

  var positions = Map<Text, Size>()
  for position, name in names { positions[name] = position }
  Header { positions, width: names.size }
}

pub fn Header.has(self, name: Str) -> Bool { @positions.has(name) }

pub fn Header.is_between(self, middle: Str, one: Str, other: Str) -> Bool {
  (@position(one) < @position(middle)) != (@position(other) < @position(middle))
}

pub type Row { header: read Header, cells: List<Str> }

// Slurm doesn't quote a | in a name, so any extra ones are taken as part of `free_text`'s cell.
pub fn Header.row(self, line: Str, free_text: Str? = none) -> Row {
  var cells = List<Str>()
  cells.reserve(@width)
  for cell in line.split('|') { cells.push(cell) }
  extra = cells.size - @width
  if extra > 0 and free_text is some(name) {
    at = @position(name)
    start = cells[..at].sum(cell => cell.size + 1)
    size = cells[at..=at + extra].sum(cell => cell.size) + extra
    cells[at] = line[start..start + size]
    cells.remove_range(at + 1, at + 1 + extra)
  }

  if cells.size != @width {
    fail bad_line("expected {@width} cells, but found {cells.size}")
  }

  Row { header: self, cells }
}

fn Header.position(self, name: Str) -> Size {
  @positions.get(name) else panic("only columns that it has are read")
}

pub fn Row.text(self, name: Str) -> Str { @cells[@header.position(name)] }

pub fn Row.parse<T: Owned>(self, name: Str, parser: fn(Str) -> T?) -> T {
  parser(@text(name)) else fail bad_line("can't read \"{@text(name)}\" as {name}")
}
