// The commands that change and list tables. Each returns what it has to print.
import csv
import io
import system
import ./refusal { refusal }
import ./store { Damaged, Store }
import ./tables {
  Declarations, Table, first_referrer, is_referred_to, is_same_name, tables_after_insert,
}
import ./values { read_row }

spec fn have_same_key(a: Table, b: Table) -> Bool {
  a.columns.get(a.key else -1) is some(first)
    and b.columns.get(b.key else -1) is some(second)
    and is_same_name(first.name, second.name)
}

pub fn import_table(
  folder: Path,
  name: Str,
  file: Path,
  declared: Declarations,
  replaces: Bool,
) -> Text {
  // An undamaged table that another refers to is only replaced by one whose key has the same name.
  claim before Store.put_tables(_, changed) {
    changed is [imported]
      and last Store.read_other_tables(_, apart_from) returned others
      and apart_from == [name]
      and (not is_referred_to(others, name)
        or Store.read_table(name: name) failed Damaged(_)
        or (last Store.read_table(name: name) returned earlier
          and have_same_key(earlier, imported)))
  }

  text = io.read_text(file)
  var store = Store.open_or_create(folder)
  if store.has_table(name) and not replaces {
    fail refusal("there's already a table called {name}. To replace it, add --replace")
  }

  imported = table_to_import(store, name, text, declared)
  report = "Imported {imported.row_count().with_noun("row")} into {name}.\n"
  store.put_tables([imported])
  report
}

// A reference only names its table, so under another key it would point at other rows.
fn table_to_import(store: Store, name: Str, text: Str, declared: Declarations) -> Table {
  others = store.read_other_tables([name])
  imported = Table.from_csv(name, text, declared, others)
  referrer = first_referrer(others, name) else return imported

  // What a damaged table's key was can't be known.
  earlier = store.read_table(name) catch Damaged(_) { return imported }
  key = earlier.referable_key_name()
  if not is_same_name(key, imported.referable_key_name()) {
    fail refusal("{referrer} refers to {earlier.name}.{key}, so that has to stay the key")
  }

  imported
}

pub fn insert_rows(folder: Path, name: Str, lines: [Text]) -> Text {
  // An argument's other bytes arrive as escapes, which would be stored as if they were characters.
  if lines.any(line => system.raw_name_bytes(line).utf8() is none) {
    fail refusal("a row has to be UTF-8 text")
  }

  var store = Store.open(folder)
  changed = tables_after_insert(
    store.read_table(name),
    lines.map(line => read_row(line)),
    () => store.read_other_tables([name]),
  )

  store.put_tables(changed)
  "Inserted {lines.size.with_noun("row")} into {name}.\n"
}

pub fn delete_rows(folder: Path, name: Str, column: Str, value: Str) -> Text {
  var store = Store.open(folder)
  before = store.read_table(name)
  after = before.without_rows_holding(column, value)
  deleted = before.row_count() - after.row_count()
  store.put_tables([after])
  "Deleted {deleted.with_noun("row")} from {name}.\n"
}

pub fn drop_table(folder: Path, name: Str) -> Text {
  var store = Store.open(folder)
  store.drop_table(name)
  "Dropped {name}.\n"
}

pub fn find_value(folder: Path, typed: Str) -> Text {
  db = Store.open(folder).read_database()
  value = db.recognize(typed)

  var out = ""
  for id in db.columns_holding([value]) {
    column = db.column(id)
    rows = column.rows_with(value).size.with_noun("row")
    out.add("{db.tables[id.table].name}.{column.name}: {rows}\n")
  }

  out
}

pub fn list_tables(folder: Path) -> Text {
  var out = ""
  for each in Store.open(folder).read_database().tables {
    out.add("{each.name} ({each.row_count().with_noun("row")})\n")

    for at, column in each.columns {
      out.add("  {column.name}: {column.kind.label()}")
      if each.key == at { out.add(", key") }
      for reference in each.references {
        if reference.column == at { out.add(", refers to {reference.target}") }
      }

      out.add("\n")
    }
  }

  out
}

pub fn show_table(folder: Path, name: Str) -> Text {
  shown = Store.open(folder).read_table(name)
  var out = ""
  csv.add_exact_row(edit out, shown.column_names(), ',', :lf)
  for row in 0..shown.row_count() { csv.add_exact_row(edit out, shown.row(row), ',', :lf) }
  out
}
