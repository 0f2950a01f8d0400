// A table: named columns of equal length, with an optional key and declared references.
import bytes { Bytes }
import csv
import unicode
import ./columns { Column }
import ./refusal { refusal }
import ./values { Kind, Row, infer_kind }

// Says that a column's values are keys of the table called `target`.
pub data Reference { column: Size, target: Text }

pub type Table {
  pub readonly name: Text,
  pub readonly columns: List<Column>,
  pub readonly key: Size?,
  pub readonly references: List<Reference>,
}

pub Table is Bytes { is_saved = true }

pub spec fn Table.is_sound(self) -> Bool {
  every column in @columns { column.is_sound() }
}

// A table without its cells.
data Schema { name: Text, kinds: List<Kind>, key: Size?, references: List<Reference> }

// What a CSV file can't say about its table. Columns are given by name.
pub data Declarations {
  key: Text? = none,
  references: List<(Text, Text)> = [],  // A column, and the table that it refers to.
  text_columns: List<Text> = [],
}

// Names ignore case, as they do in SQL.
pub fn is_same_name(a: Str, b: Str) -> Bool { unicode.name_key(a) == unicode.name_key(b) }

// Reads CSV that starts with a header. `others` are the tables that it may refer to, besides
// itself.
pub fn Table.from_csv(name: Str, text: Str, declared: Declarations, others: [Table]) -> Table {
  claim if succeeds { result.is_sound() }

  (names, cells) = read_columns(text) catch e { fail refusal("the file isn't valid CSV: {e}") }
  check_names(name, names)

  var kinds = cells.map(column => infer_kind(column))
  for column in declared.text_columns { kinds[find_name(names, column)] = :text }
  key: Size? = if declared.key is some(column) { find_name(names, column) } else { none }
  references = declared_references(name, names, declared, others)

  schemas = with_references_settled(
    [Schema { name, kinds, key, references }],
    fixed: others.map(other => other.schema()),
  )

  var columns = List<Column>()
  for at, column in cells {
    columns.push(make_column(names[at], schemas[0].kinds[at], column))
  }

  with_checked_key(Table { name, columns, key, references })
}

fn declared_references(
  name: Str,
  column_names: [Text],
  declared: Declarations,
  others: [Table],
) -> List<Reference> {
  var references = List<Reference>()
  for (column_name, target_name) in declared.references {
    column = find_name(column_names, column_name)
    if references.any(reference => reference.column == column) {
      fail refusal("{column_names[column]} has two references")
    }

    if is_same_name(target_name, name) {
      references.push(Reference { column, target: name })
    } else {
      target = others.first_where(other => is_same_name(other.name, target_name))
        else fail refusal("there's no table called {target_name}")
      _ = target.referable_key()  // It's refused if it has none.
      references.push(Reference { column, target: target.name })
    }
  }

  references
}

// Gives each of these schemas' references the kind of its key, which is in one of them or in
// `fixed`. A key may be a reference too, so this goes on until no kind changes.
fn with_references_settled(take schemas: List<Schema>, fixed: [Schema]) -> List<Schema> {
  loop {
    next = schemas.map(schema => schema.with_kinds_of_keys(schemas, fixed))
    if next == schemas { return next }
    schemas = next
  }
}

fn Schema.with_kinds_of_keys(self, schemas: [Schema], fixed: [Schema]) -> Schema {
  var next = copy self
  for reference in @references {
    target = schema_called(reference.target, schemas)
      else schema_called(reference.target, fixed)
      else panic("a table that's referred to can't be missing")
    key = key_to_refer_to(target.name, target.key)

    // A key that refers to itself has no other column to take its kind from.
    if target.name == @name and key == reference.column { continue }
    next.kinds[reference.column] = target.kinds[key].for_references()
  }

  next
}

fn schema_called(name: Str, schemas: [Schema]) -> read Schema? {
  schemas.first_where(schema => is_same_name(schema.name, name))
}

fn Table.schema(self) -> Schema {
  Schema { name: @name, kinds: @kinds(), key: @key, references: @references }
}

pub fn Table.row_count(self) -> Size { @columns[0].codes.size }

pub fn Table.row(self, row: Size) -> Row { @columns.map(column => "{column.cell(row)}") }

fn Table.rows(self) -> List<Row> { List.filled_by(@row_count(), row => @row(row)) }

fn Table.kinds(self) -> List<Kind> { @columns.map(column => column.kind) }

pub fn Table.column_names(self) -> List<Text> { @columns.map(column => "{column.name}") }

pub fn Table.referable_key(self) -> Size { key_to_refer_to(@name, @key) }

fn key_to_refer_to(table_name: Str, key: Size?) -> Size {
  key else fail refusal("{table_name} has no key to refer to")
}

pub fn Table.referable_key_name(self) -> Str { @columns[@referable_key()].name }

pub spec fn is_referred_to(tables: [Table], target: Str) -> Bool {
  any each in tables {
    any reference in each.references { is_same_name(reference.target, target) }
  }
}

// Returns a column of these tables that refers to the one called `target`, as in students.major.
pub fn first_referrer(tables: [Table], target: Str) -> Text? {
  claim (result is not none) == is_referred_to(tables, target)

  for each in tables {
    for reference in each.references {
      if is_same_name(reference.target, target) {
        return "{each.name}.{each.columns[reference.column].name}"
      }
    }
  }

  none
}

// Returns each table that changes when these rows are added. A table's first rows can decide its
// key's kind, which every reference to it has too. Only then are the other tables read.
pub fn tables_after_insert<E>(
  before: Table,
  added: [Row],
  read_others: fn() -> List<Table> fails E,
) -> List<Table> {
  claim if succeeds {
    every each in result { each.is_sound() }
  }

  after = before.with_rows_added(added)
  key = before.key else return [after]
  if after.columns[key].kind.is_like(before.columns[key].kind) { return [after] }

  others = read_others()
  schemas =
    with_references_settled([after.schema()] + others.map(other => other.schema()), fixed: [])
  var changed: List<Table> = [after.with_rows(after.rows(), schemas[0].kinds)]
  for at, other in others {
    kinds = schemas[at + 1].kinds
    if kinds != other.kinds() { changed.push(other.with_rows(other.rows(), kinds)) }
  }

  changed
}

fn Table.with_rows_added(self, added: [Row]) -> Table {
  if added.any(row => row.size != @columns.size) {
    fail refusal("a row of {@name} has {@columns.size.with_noun("cell")}")
  }

  var kinds = @kinds()
  for at, edit kind in kinds {
    if kind is :undecided { kind = infer_kind(added.map(row => "{row[at]}")) }
  }

  @with_rows(@rows() + added, kinds)
}

pub fn Table.without_rows_holding(self, column_name: Str, value: Str) -> Table {
  column = @columns[find_name(@column_names(), column_name)]
  unwanted = spell_cell(column.name, column.kind, value)

  var kept = List<Row>()
  for row in 0..@row_count() {
    if column.cell(row) != unwanted { kept.push(@row(row)) }
  }

  @with_rows(kept, @kinds())
}

fn Table.with_rows(self, rows: [Row], kinds: [Kind]) -> Table {
  claim if succeeds { result.is_sound() }

  var columns = List<Column>()
  for at, column in @columns {
    columns.push(make_column(column.name, kinds[at], rows.map(row => "{row[at]}")))
  }

  with_checked_key(Table { name: @name, columns, key: @key, references: @references })
}

// Returns the header and the cells of each column.
fn read_columns(text: Str) -> (List<Text>, List<List<Text>>) {
  var reader = csv.named_reader(text, ',')
  var cells = List.filled(reader.names.size, List<Text>())
  while reader.next() {
    for at, cell in reader.row { cells[at].push(cell) }
  }

  (reader.names.map(name => "{name.trim()}"), cells)
}

fn check_names(table_name: Str, column_names: [Text]) {
  if not is_valid_name(table_name) { fail refusal("a table's name has to be printable text") }
  if column_names.is_empty() { fail refusal("the file has no header") }

  var seen = Set<Text>()
  for at, name in column_names {
    if not is_valid_name(name) { fail refusal("column {at + 1} needs a printable name") }
    if not seen.add(unicode.name_key(name)) { fail refusal("two columns are called {name}") }
  }
}

fn is_valid_name(name: Str) -> Bool {
  not name.is_blank() and not name.char_list().any(char => char.is_unsafe_to_print())
}

fn find_name(names: [Text], name: Str) -> Size {
  names.find_where(other => is_same_name(other, name))
    else fail refusal("there's no column called {name}")
}

fn make_column(name: Str, kind: Kind, cells: [Text]) -> Column {
  Column(name, kind, cells.map(cell => spell_cell(name, kind, cell)))
}

fn spell_cell(column_name: Str, kind: Kind, cell: Str) -> Text {
  kind.spell(cell) else fail refusal("{column_name} holds {kind.label()}s, and {cell} isn't one")
}

fn with_checked_key(take made: Table) -> Table {
  if made.key is some(key) {
    column = made.columns[key]
    if column.holds("") { fail refusal("the key {column.name} can't be empty") }

    for code, value in column.values {
      if column.rows_with_code(code).size > 1 {
        fail refusal("two rows have {value} as their key {column.name}")
      }
    }
  }

  made
}
