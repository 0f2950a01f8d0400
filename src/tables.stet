// A table: named columns of equal length, with an optional key and declared references.
import bytes { Bytes }
import csv
import unicode
import ./columns { Column }
import ./refusal { refusal }
import ./values { Kind, Row, infer_kind }

// Says that a column's values are keys of the table called `target`.
pub data Reference { column: Size, target: Text }

pub type Table {
  pub readonly name: Text,
  pub readonly columns: List<Column>,
  pub readonly key: Size?,
  pub readonly references: List<Reference>,
}

pub Table is Bytes { is_saved = true }

pub spec fn Table.is_sound(self) -> Bool {
  every column in @columns { column.is_sound() }
}

// What a CSV file can't say about its table. Columns are given by name.
pub data Declarations {
  key: Text? = none,
  references: List<(Text, Text)> = [],  // A column, and the table that it refers to.
  text_columns: List<Text> = [],
}

// Names ignore case, as they do in SQL.
pub fn is_same_name(a: Str, b: Str) -> Bool { unicode.name_key(a) == unicode.name_key(b) }

// Reads CSV that starts with a header. `others` are the tables that it may refer to, besides
// itself.
pub fn Table.from_csv(name: Str, text: Str, declared: Declarations, others: [Table]) -> Table {
  claim if succeeds { result.is_sound() }

  (names, cells) = read_columns(text) catch e { fail refusal("the file isn't valid CSV: {e}") }
  check_names(name, names)

  var kinds = cells.map(column => infer_kind(column))
  for column in declared.text_columns { kinds[find_name(names, column)] = :text }
  key: Size? = if declared.key is some(column) { find_name(names, column) } else { none }

  var references = List<Reference>()
  for (column_name, target_name) in declared.references {
    column = find_name(names, column_name)
    if references.any(reference => reference.column == column) {
      fail refusal("{names[column]} has two references")
    }

    // A reference takes its key's kind.
    if is_same_name(target_name, name) {
      references.push(Reference { column, target: name })
    } else {
      target = others.first_where(other => is_same_name(other.name, target_name))
        else fail refusal("there's no table called {target_name}")
      kinds[column] = target.columns[target.referable_key()].kind.for_references()
      references.push(Reference { column, target: target.name })
    }
  }

  // Its own key's kind is only settled now, since the key may be a reference too.
  for reference in references {
    if reference.target != name or key == reference.column { continue }
    kinds[reference.column] =
      kinds[key else fail refusal("{name} has no key to refer to")].for_references()
  }

  var columns = List<Column>()
  for at, column in cells { columns.push(make_column(names[at], kinds[at], column)) }
  with_checked_key(Table { name, columns, key, references })
}

pub fn Table.row_count(self) -> Size { @columns[0].codes.size }

pub fn Table.row(self, row: Size) -> Row { @columns.map(column => "{column.cell(row)}") }

fn Table.rows(self) -> List<Row> { List.filled_by(@row_count(), row => @row(row)) }

fn Table.kinds(self) -> List<Kind> { @columns.map(column => column.kind) }

pub fn Table.key_kind(self) -> Kind? { @columns[try @key].kind.for_references() }

pub fn Table.column_names(self) -> List<Text> { @columns.map(column => "{column.name}") }

pub fn Table.referable_key(self) -> Size {
  @key else fail refusal("{@name} has no key to refer to")
}

pub fn Table.referable_key_name(self) -> Str { @columns[@referable_key()].name }

pub spec fn is_referred_to(tables: [Table], target: Str) -> Bool {
  any each in tables {
    any reference in each.references { is_same_name(reference.target, target) }
  }
}

// Returns a column of these tables that refers to the one called `target`, as in students.major.
pub fn first_referrer(tables: [Table], target: Str) -> Text? {
  claim (result is not none) == is_referred_to(tables, target)

  for each in tables {
    for reference in each.references {
      if is_same_name(reference.target, target) {
        return "{each.name}.{each.columns[reference.column].name}"
      }
    }
  }

  none
}

// If this decides the key's kind, the references to it still have to be given that.
pub fn Table.with_rows_added(self, added: [Row]) -> Table {
  if added.any(row => row.size != @columns.size) {
    fail refusal("a row of {@name} has {@columns.size.with_noun("cell")}")
  }

  var kinds = @kinds()
  for at, edit kind in kinds {
    if kind is :undecided { kind = infer_kind(added.map(row => "{row[at]}")) }
  }

  @with_rows(@rows() + added, kinds)
}

// Gives this kind to every reference to the changed table, and onward where one of those is a key.
// Returns that table, and those of the others that have such a reference.
pub fn with_references_as(kind: Kind, changed: Table, others: [Table]) -> List<Table> {
  claim if succeeds {
    every each in result { each.is_sound() }
  }

  var targets: List<Text> = [changed.name]
  while others.first_where(other => not targets.has(other.name) and other.key_refers_to(targets))
      is some(next) {
    targets.push(next.name)
  }

  var remade: List<Table> = [changed.with_kind(changed.columns_referring_to(targets), kind)]
  for other in others {
    columns = other.columns_referring_to(targets)
    if not columns.is_empty() { remade.push(other.with_kind(columns, kind)) }
  }

  remade
}

fn Table.columns_referring_to(self, targets: [Text]) -> List<Size> {
  @references
    .filter(reference => targets.any(target => is_same_name(reference.target, target)))
    .map(reference => reference.column)
}

fn Table.key_refers_to(self, targets: [Text]) -> Bool {
  @key is some(key) and @columns_referring_to(targets).has(key)
}

fn Table.with_kind(self, columns: [Size], kind: Kind) -> Table {
  var kinds = @kinds()
  for at in columns { kinds[at] = kind }
  @with_rows(@rows(), kinds)
}

pub fn Table.without_rows_holding(self, column_name: Str, value: Str) -> Table {
  column = @columns[find_name(@column_names(), column_name)]
  unwanted = spell_cell(column.name, column.kind, value)

  var kept = List<Row>()
  for row in 0..@row_count() {
    if column.cell(row) != unwanted { kept.push(@row(row)) }
  }

  @with_rows(kept, @kinds())
}

fn Table.with_rows(self, rows: [Row], kinds: [Kind]) -> Table {
  claim if succeeds { result.is_sound() }

  var columns = List<Column>()
  for at, column in @columns {
    columns.push(make_column(column.name, kinds[at], rows.map(row => "{row[at]}")))
  }

  with_checked_key(Table { name: @name, columns, key: @key, references: @references })
}

// Returns the header and the cells of each column.
fn read_columns(text: Str) -> (List<Text>, List<List<Text>>) {
  var reader = csv.named_reader(text, ',')
  var cells = List.filled(reader.names.size, List<Text>())
  while reader.next() {
    for at, cell in reader.row { cells[at].push(cell) }
  }

  (reader.names.map(name => "{name.trim()}"), cells)
}

fn check_names(table_name: Str, column_names: [Text]) {
  if not is_valid_name(table_name) { fail refusal("a table's name has to be printable text") }
  if column_names.is_empty() { fail refusal("the file has no header") }

  var seen = Set<Text>()
  for at, name in column_names {
    if not is_valid_name(name) { fail refusal("column {at + 1} needs a printable name") }
    if not seen.add(unicode.name_key(name)) { fail refusal("two columns are called {name}") }
  }
}

fn is_valid_name(name: Str) -> Bool {
  not name.is_blank() and not name.char_list().any(char => char.is_unsafe_to_print())
}

fn find_name(names: [Text], name: Str) -> Size {
  names.find_where(other => is_same_name(other, name))
    else fail refusal("there's no column called {name}")
}

fn make_column(name: Str, kind: Kind, cells: [Text]) -> Column {
  Column(name, kind, cells.map(cell => spell_cell(name, kind, cell)))
}

fn spell_cell(column_name: Str, kind: Kind, cell: Str) -> Text {
  kind.spell(cell) else fail refusal("{column_name} holds {kind.label()}s, and {cell} isn't one")
}

fn with_checked_key(take made: Table) -> Table {
  if made.key is some(key) {
    column = made.columns[key]
    if column.holds("") { fail refusal("the key {column.name} can't be empty") }

    for code, value in column.values {
      if column.rows_with_code(code).size > 1 {
        fail refusal("two rows have {value} as their key {column.name}")
      }
    }
  }

  made
}
