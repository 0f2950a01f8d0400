// Writes a query as SQL.
import ./columns { null_code }
import ./database { Database }
import ./query { Filter, Place, Query }
import ./tables { is_same_name }

// Words that SQLite, PostgreSQL or MySQL may not accept as a plain name.
const keywords = """
  add all alter and any array as asc autoincrement between both by case cast check collate column
  commit constraint create cross current_date current_time current_timestamp current_user default
  deferrable delete desc distinct do drop else end escape except exists false fetch for foreign from
  full grant group groups having in index inner insert intersect into is isnull join key lateral
  leading left like limit match natural not nothing notnull null offset on only or order outer primary
  raise range rank references returning right row rows select set some table then to trailing
  transaction true union unique update user using values when where window with
  """

// Returns one line for each clause.
pub fn sql_lines(db: Database, query: Query) -> List<Text> {
  aliases = node_aliases(db, query)
  selected = query.output.map(place => place_sql(db, query, aliases, place))
  var lines: List<Text> = ["SELECT DISTINCT {selected.join(", ")}", "FROM {name_sql(aliases[0])}"]

  for at, join in query.joins {
    link = db.links[join.link]
    (joined, alias) = (db.tables[link.to.table].name[..], aliases[at + 1][..])
    renaming = if alias == joined { "" } else { " AS {name_sql(alias)}" }
    to = place_sql(db, query, aliases, Place { node: at + 1, column: link.to.column })
    from = place_sql(db, query, aliases, Place { node: join.parent, column: link.from.column })
    lines.push("JOIN {name_sql(joined)}{renaming} ON {to} = {from}")
  }

  for at, filter in query.filters {
    keyword = if at == 0 { "WHERE" } else { "AND" }
    lines.push(
      "{keyword} {place_sql(db, query, aliases, filter.place)} {test_sql(db, query, filter)}"
    )
  }

  lines
}

// A node goes by its table's name, with a number if that's taken.
fn node_aliases(db: Database, query: Query) -> List<Text> {
  var aliases = List<Text>()
  for node in 0..query.node_count() {
    name = db.tables[query.table_of(db, node)].name
    var alias = "{name}", number = 1
    while aliases.any(taken => is_same_name(taken, alias)) {
      number += 1
      alias = "{name}_{number}"
    }

    aliases.push(alias)
  }

  aliases
}

fn place_sql(db: Database, query: Query, aliases: [Text], place: Place) -> Text {
  column = name_sql(db.column(query.column_id(db, place)).name)
  if query.joins.is_empty() { column } else { "{name_sql(aliases[place.node])}.{column}" }
}

fn test_sql(db: Database, query: Query, filter: Filter) -> Text {
  if filter.code == null_code {
    return if filter.comparison is :equals { "IS NULL" } else { "IS NOT NULL" }
  }

  column = db.column(query.column_id(db, filter.place))
  value = column.values[filter.code]
  "{filter.comparison.symbol} {if column.kind is :number { "{value}" } else { text_sql(value) }}"
}

fn name_sql(name: Str) -> Text {
  lower = name.lower_ascii()
  is_plain = name.bytes.all(byte => byte.is_letter() or byte.is_digit() or byte == '_')
    and not name[0].is_digit()
    and not keywords.words().has(lower)
  if is_plain { name } else { "\"{name.replace("\"", "\"\"")}\"" }
}

// A control character is spelled out, so that the query is safe to print and still means the same.
fn text_sql(text: Str) -> Text {
  var out = "'"
  for char in text.chars {
    if char == '\'' {
      out.add("''")
    } else if char.is_unsafe_to_print() {
      out.add("' || char({Int(char)}) || '")
    } else {
      out.push_char(char)
    }
  }

  out + "'"
}
