// All the tables, with their references checked and turned into links that a query can follow.
import unicode
import ./columns { Code, Column, null_code }
import ./refusal { refusal }
import ./tables { Table, is_same_name }
import ./values { Kind, Row }

// A column of the database, by position.
pub data ColumnId { table: Size, column: Size }

// One direction of a declared reference.
pub type Link {
  pub readonly reference: Size,    // Both directions have the same number.
  pub readonly is_backward: Bool,  // It leads from a key to the rows that point at it.
  pub readonly from: ColumnId,
  pub readonly to: ColumnId,

  // For each code of `from`, the same value's code in `to`, or null_code if it has none.
  matching_codes: List<Code>,
}

pub type Database {
  pub readonly tables: List<Table>,

  // Reference N has its forward link at 2N, and its backward one next. `reverse_of` relies on that,
  // and a saved query names its links by these positions.
  pub readonly links: List<Link>,
}
  claim if are_sound(@tables) {
    every link in @links { matches_values(@tables, link) }
  }

pub spec fn are_sound(tables: [Table]) -> Bool {
  every each in tables { each.is_sound() }
}

spec fn matches_values(tables: [Table], link: Link) -> Bool {
  column_in(tables, link.from) is some(from)
    and column_in(tables, link.to) is some(to)
    and link.matching_codes.size == from.values.size
    and every code, matching in link.matching_codes {
      to.values.get(matching) == from.values[code]
        or (matching == null_code and not to.values.has(from.values[code]))
    }
}

// Each cell of `from` is empty, or some row of `to` has the same.
spec fn points_at_rows(tables: [Table], from: ColumnId, to: ColumnId) -> Bool {
  column_in(tables, from) is some(source)
    and column_in(tables, to) is some(target)
    and every row in 0..source.codes.size {
      source.cell_at(row) == ""
        or any other in 0..target.codes.size { target.cell_at(other) == source.cell_at(row) }
    }
}

// A link leads from the column to the key of a table with this name, which has all its values.
spec fn is_kept_by(tables: [Table], links: [Link], from: ColumnId, target: Text) -> Bool {
  any link in links {
    link.from == from
      and is_key_of(tables, link.to, target)
      and points_at_rows(tables, from, link.to)
  }
}

spec fn is_key_of(tables: [Table], id: ColumnId, name: Text) -> Bool {
  tables.get(id.table) is some(owner) and is_same_name(owner.name, name) and owner.key == id.column
}

spec fn column_in(tables: [Table], id: ColumnId) -> Column? {
  (try tables.get(id.table)).columns.get(id.column)
}

// Refuses tables whose references point at a missing table or row.
pub fn Database.new(take tables: List<Table>) -> Database {
  claim if succeeds { is_permutation(result.tables, old tables) }
  claim if succeeds and are_sound(result.tables) {
    every at, source in result.tables {
      every reference in source.references {
        is_kept_by(
          result.tables,
          result.links,
          ColumnId { table: at, column: reference.column },
          reference.target,
        )
      }
    }
  }

  tables.sort_by(each => each.name[..])
  var db = Database { tables, links: [] }
  var links = List<Link>()
  for at, source in db.tables {
    invariant if are_sound(db.tables) {
      every link in links { matches_values(db.tables, link) }
    }

    invariant if are_sound(db.tables) {
      every done in 0..at {
        every reference in db.tables[done].references {
          is_kept_by(
            db.tables,
            links,
            ColumnId { table: done, column: reference.column },
            reference.target,
          )
        }
      }
    }

    for position, reference in source.references {
      invariant if are_sound(db.tables) {
        every link in links { matches_values(db.tables, link) }
      }

      invariant if are_sound(db.tables) {
        every done in 0..at {
          every earlier in db.tables[done].references {
            is_kept_by(
              db.tables,
              links,
              ColumnId { table: done, column: earlier.column },
              earlier.target,
            )
          }
        }
      }

      invariant if are_sound(db.tables) {
        every earlier in source.references[..position] {
          is_kept_by(
            db.tables,
            links,
            ColumnId { table: at, column: earlier.column },
            earlier.target,
          )
        }
      }

      from = ColumnId { table: at, column: reference.column }
      to = db.checked_target(from, reference.target)
      number = links.size / 2
      links.push(db.link(number, from, to, is_backward: false))
      links.push(db.link(number, to, from, is_backward: true))
    }
  }

  db.links = links
  db
}

pub fn Database.column(self, id: ColumnId) -> read Column { @tables[id.table].columns[id.column] }

pub spec fn Database.column_at(self, table: Int, column: Int) -> Column? {
  (try @tables.get(table)).columns.get(column)
}

pub spec fn Database.rows_in(self, table: Int) -> Int {
  if @column_at(table, 0) is some(first) { first.codes.size } else { 0 }
}

// Says whether the column is a numeric key, or refers to one.
pub fn Database.holds_ids(self, id: ColumnId) -> Bool {
  owner = @tables[id.table]
  @column(id).kind is :number
    and (owner.key == id.column or owner.references.any(reference => reference.column == id.column))
}

// Returns the same reference's other direction, which is its neighbor in `links`.
pub fn Database.reverse_of(self, link: Link) -> read Link {
  @links[2 * link.reference + if link.is_backward { 0 } else { 1 }]
}

// Returns the rows that the link leads to from this row. An empty cell leads nowhere.
pub fn Database.follow(self, link: Link, row: Size) -> [Size] {
  claim result == @partners(link, row)

  code = @code_across(link, row)
  if code == null_code { [] } else { @column(link.to).rows_with_code(code) }
}

// Returns the code that this row's cell has at the link's other end, or null_code if it has none.
pub fn Database.code_across(self, link: Link, row: Size) -> Code {
  claim result == @code_at_far_end(link, row)

  link.matching_codes[@column(link.from).codes[row]]
}

pub spec fn Database.partners(self, link: Link, row: Int) -> [Size] {
  from = @column_at(link.from.table, link.from.column) else return []
  to = @column_at(link.to.table, link.to.column) else return []
  from_code = from.codes.get(row) else return []
  code = link.matching_codes.get(from_code) else return []
  if code == null_code { [] } else { to.listed(code) }
}

pub spec fn Database.leads(self, link: Link, row: Int, partner: Int) -> Bool {
  any listed in @partners(link, row) { listed == partner }
}

// A link leads to just the rows with an equal cell, unless that's empty.
pub proof fn leads_to_equal_cells(db: Database, at: Size, row: Size, partner: Size) {
  require are_sound(db.tables), at < db.links.size

  spec link = db.links[at]
  claim db.leads(link, row, partner)
    == (db.column_at(link.from.table, link.from.column)?.cell_at(row) is some(cell)
      and cell != ""
      and db.column_at(link.to.table, link.to.column)?.cell_at(partner) == cell)
}

pub spec fn Database.code_at_far_end(self, link: Link, row: Int) -> Code? {
  from = try @column_at(link.from.table, link.from.column)
  link.matching_codes.get(try from.codes.get(row))
}

// The row `other`, at the link's far end, has the code that this row's cell has there.
pub spec fn Database.is_pointed_at(self, link: Link, row: Int, other: Int) -> Bool {
  @code_at_far_end(link, row) is some(code)
    and code != null_code
    and @column_at(link.to.table, link.to.column)?.codes.get(other) == code
}

// A row is pointed at by just the rows with an equal cell, unless that's empty.
pub proof fn is_pointed_at_by_equal_cells(db: Database, at: Size, row: Size, other: Size) {
  require are_sound(db.tables), at < db.links.size

  spec link = db.links[at]
  claim db.is_pointed_at(link, row, other)
    == (db.column_at(link.from.table, link.from.column)?.cell_at(row) is some(cell)
      and cell != ""
      and db.column_at(link.to.table, link.to.column)?.cell_at(other) == cell)
}

// Looks each value up in every column's index.
pub fn Database.columns_holding(self, wanted: [Text]) -> List<ColumnId> {
  @column_ids().filter(id => wanted.all(value => @column(id).holds(value)))
}

// Returns the stored value that someone means, from the likely columns if one of those has it.
pub fn Database.recognize(self, typed: Str, likely: [ColumnId] = []) -> Text {
  var meant = @readings(typed, likely)
  if meant.is_empty() { meant = @readings(typed, @column_ids()) }

  match meant {
    [] => fail refusal("no table holds the value \"{typed}\"")
    [value] => value
    [first, second, ..] => fail refusal("\"{typed}\" could be \"{first}\" or \"{second}\"")
  }
}

// A query's rows come from columns that hold the wanted values, so each cell is read as one of
// theirs if it can be. To reject another column's spelling of it would rule nothing out.
pub fn Database.recognize_rows(self, typed: [Row], wanted: [Row]) -> List<Row> {
  likely = List.filled_by(typed.map(row => row.size).max() else 0, at => {
    @columns_recognizing(wanted.filter_map(row => row.get(at).map(cell => "{cell}")))
  })

  typed.map(row => List.filled_by(row.size, at => @recognize(row[at], likely[at])))
}

// Returns the values that someone may mean in each of these columns, taking one at a time.
pub fn Database.spellings(self, typed: Str, ids: [ColumnId]) -> List<Text> {
  Set.of(ids.flat_map(id => @readings(typed, [id]))).into_list()
}

fn Database.column_ids(self) -> List<ColumnId> {
  var ids = List<ColumnId>()
  for at, each in @tables {
    for column in 0..each.columns.size { ids.push(ColumnId { table: at, column }) }
  }

  ids
}

// Returns the columns that hold all these values as they were typed, or failing that in any way.
fn Database.columns_recognizing(self, typed: [Text]) -> List<ColumnId> {
  exact = @columns_holding(typed)
  if not exact.is_empty() { return exact }

  @column_ids().filter(id => typed.all(value => not @readings(value, [id]).is_empty()))
}

// Returns the values in these columns that someone may mean. Since it may come from a phone, a
// value that they don't hold as typed may differ in its case, its outer spaces or its trailing
// zeros.
fn Database.readings(self, typed: Str, ids: [ColumnId]) -> List<Text> {
  if ids.any(id => @column(id).holds(typed)) { return [typed] }
  if Kind.number.spell(typed.trim()) is some(number) and ids.any(id => @column(id).holds(number)) {
    return [number]
  }

  key = unicode.name_key(typed)
  var alike = Set<Text>()
  for id in ids {
    column = @column(id)
    for value in column.values {
      if unicode.name_key(value) == key and column.holds(value) { alike.add(value) }
    }
  }

  alike.into_list()
}

fn Database.checked_target(self, from: ColumnId, target_name: Str) -> ColumnId {
  claim if succeeds { is_key_of(@tables, result, target_name) }
  claim if succeeds and are_sound(@tables) { points_at_rows(@tables, from, result) }

  column = @column(from)
  name = "{@tables[from.table].name}.{column.name}"
  at = @tables.find_where(each => is_same_name(each.name, target_name))
    else fail refusal("{name} refers to {target_name}, so that table has to stay")
  target = ColumnId { table: at, column: @tables[at].referable_key() }

  key = @column(target)
  if not column.kind.is_like(key.kind) {
    (kind, key_kind) = (column.kind.label(), key.kind.label())
    fail refusal("{name} is {kind}, but the key of {target_name} is {key_kind}")
  }

  for value in column.values {
    if not value.is_empty() and not key.holds(value) {
      fail refusal("{name} refers to {value}, which {target_name} wouldn't have")
    }
  }

  target
}

fn Database.link(self, reference: Size, from: ColumnId, to: ColumnId, is_backward: Bool) -> Link {
  claim result.from == from and result.to == to
  claim if are_sound(@tables) { matches_values(@tables, result) }

  matching_codes = @column(from).values.map(value => @column(to).code_of(value) else null_code)
  Link { reference, is_backward, from, to, matching_codes }
}
