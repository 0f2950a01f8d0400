// All the tables, with their references checked and turned into links that a query can follow.
import unicode
import ./columns { Code, Column, null_code }
import ./refusal { refusal }
import ./tables { Reference, Table, is_same_name }
import ./values { Kind, Row, parse_row }

// A column of the database, by position.
pub data ColumnId { table: Size, column: Size }

// One direction of a declared reference.
pub type Link {
  pub readonly reference: Size,  // Both directions have the same number.
  pub readonly from: ColumnId,
  pub readonly to: ColumnId,

  // For each code of `from`, the same value's code in `to`, or null_code if it has none.
  matching_codes: List<Code>,
}

pub type Database { pub readonly tables: List<Table>, pub readonly links: List<Link> }

// Refuses tables whose references point at a missing table or row.
pub fn Database.new(take tables: List<Table>) -> Database {
  tables.sort_by(each => each.name[..])
  var db = Database { tables, links: [] }
  var links = List<Link>()
  for at, source in db.tables {
    for reference in source.references {
      from = ColumnId { table: at, column: reference.column }
      to = db.checked_target(source, reference)
      number = links.size / 2
      links.push(db.link(number, from, to))
      links.push(db.link(number, to, from))
    }
  }

  db.links = links
  db
}

pub fn Database.column(self, id: ColumnId) -> read Column { @tables[id.table].columns[id.column] }

pub spec fn Database.column_at(self, table: Int, column: Int) -> Column? {
  (try @tables.get(table)).columns.get(column)
}

pub spec fn Database.rows_in(self, table: Int) -> Int {
  if @column_at(table, 0) is some(first) { first.codes.size } else { 0 }
}

// Says whether the column is a numeric key, or refers to one.
pub fn Database.holds_ids(self, id: ColumnId) -> Bool {
  owner = @tables[id.table]
  @column(id).kind is :number
    and (owner.key == id.column or owner.references.any(reference => reference.column == id.column))
}

// Returns the rows that the link leads to from this row. An empty cell leads nowhere.
pub fn Database.follow(self, link: Link, row: Size) -> [Size] {
  claim result == @partners(link, row)

  code = link.matching_codes[@column(link.from).codes[row]]
  if code == null_code { [] } else { @column(link.to).rows_with_code(code) }
}

pub spec fn Database.partners(self, link: Link, row: Int) -> [Size] {
  from = @column_at(link.from.table, link.from.column) else return []
  to = @column_at(link.to.table, link.to.column) else return []
  from_code = from.codes.get(row) else return []
  code = link.matching_codes.get(from_code) else return []
  if code == null_code { [] } else { to.listed(code) }
}

pub spec fn Database.leads(self, link: Link, row: Int, partner: Int) -> Bool {
  any listed in @partners(link, row) { listed == partner }
}

// Looks each value up in every column's index.
pub fn Database.columns_holding(self, wanted: [Text]) -> List<ColumnId> {
  var found = List<ColumnId>()
  for at, each in @tables {
    for position, column in each.columns {
      if wanted.all(value => column.holds(value)) {
        found.push(ColumnId { table: at, column: position })
      }
    }
  }

  found
}

// Returns the stored value that someone means. Since it may come from a phone, a value that isn't
// stored as typed may differ in its case, its outer spaces or its trailing zeros.
pub fn Database.recognize(self, typed: Str) -> Text {
  if @holds(typed) { return typed }
  if Kind.number.spell(typed.trim()) is some(number) and @holds(number) { return number }

  key = unicode.name_key(typed)
  var alike = Set<Text>()
  for each in @tables {
    for column in each.columns {
      for value in column.values {
        if unicode.name_key(value) == key and column.holds(value) { alike.add(value) }
      }
    }
  }

  match alike.into_list() {
    [] => fail refusal("no table holds the value \"{typed}\"")
    [value] => value
    [first, second, ..] => fail refusal("\"{typed}\" could be \"{first}\" or \"{second}\"")
  }
}

pub fn Database.recognize_row(self, line: Str) -> Row {
  read_row(line).map(cell => @recognize(cell))
}

pub fn read_row(line: Str) -> Row {
  parse_row(line) else fail refusal("a row has to be one line of CSV, and this isn't: {line}")
}

fn Database.holds(self, value: Str) -> Bool { not @columns_holding([value]).is_empty() }

fn Database.checked_target(self, source: Table, reference: Reference) -> ColumnId {
  column = source.columns[reference.column]
  name = "{source.name}.{column.name}"
  at = @tables.find_where(each => is_same_name(each.name, reference.target))
    else fail refusal("{name} refers to {reference.target}, so that table has to stay")
  target = ColumnId { table: at, column: @tables[at].referable_key() }

  key = @column(target)
  if key.kind != column.kind {
    fail refusal(
      "{name} is {column.kind.name}, but the key of {reference.target} is {key.kind.name}"
    )
  }

  for value in column.values {
    if not value.is_empty() and not key.holds(value) {
      fail refusal("{name} refers to {value}, which {reference.target} wouldn't have")
    }
  }

  target
}

fn Database.link(self, reference: Size, from: ColumnId, to: ColumnId) -> Link {
  matching_codes = @column(from).values.map(value => @column(to).code_of(value) else null_code)
  Link { reference, from, to, matching_codes }
}
