// Writes a query as SQL.
import ./columns { null_code }
import ./database { Database }
import ./query { Count, Filter, Place, Query }
import ./tables { is_same_name }

// Words that SQLite, PostgreSQL or MySQL may not accept as a plain name.
const keywords = """
  add all alter and any array as asc autoincrement between both by case cast check collate column
  commit constraint create cross current_date current_time current_timestamp current_user default
  deferrable delete desc distinct do drop else end escape except exists false fetch for foreign from
  full grant group groups having in index inner insert intersect into is isnull join key lateral
  leading left like limit match natural not nothing notnull null offset on only or order outer primary
  raise range rank references returning right row rows select set some table then to trailing
  transaction true union unique update user using values when where window with
  """

// A query or a count's subquery, with the names that its nodes go by.
type Scope { db: read Database, query: read Query, aliases: [Text], is_qualified: Bool }

// Returns one line for each clause.
pub fn sql_lines(db: Database, query: Query) -> List<Text> {
  aliases = node_aliases(db, query, taken: [])
  is_qualified = not query.joins.is_empty() or query.count is not none
  outer = Scope { db, query, aliases, is_qualified }

  selected = query.output.map(place => outer.place_sql(place))
  lines = ["SELECT DISTINCT {selected.join(", ")}"] + outer.from_lines() + outer.filter_lines(0)
  count = query.count else return lines
  lines + outer.count_lines(count)
}

fn Scope.count_lines(self, count: Count) -> List<Text> {
  (link, counted) = (@db.links[count.link], count.counted(@db))
  aliases = node_aliases(@db, counted, taken: @aliases)
  inner = Scope { db: @db, query: counted, aliases, is_qualified: true }

  pointer = inner.place_sql(Place { node: 0, column: link.to.column })
  key = @place_sql(Place { node: count.node, column: link.from.column })
  clauses = inner.from_lines() + ["WHERE {pointer} = {key}"] + inner.filter_lines(1)
  body = clauses.map(clause => "  {clause}")

  keyword = keyword_after(@query.filters.size)
  if count.test is :not_exists {
    ["{keyword} NOT EXISTS (", "  SELECT 1"] + body + [")"]
  } else {
    ["{keyword} (", "  SELECT COUNT(*)"] + body + [") {count.test.symbol} {count.number}"]
  }
}

fn Scope.from_lines(self) -> List<Text> {
  var lines: List<Text> = ["FROM {@table_sql(0)}"]
  for at, join in @query.joins {
    link = @db.links[join.link]
    to = @place_sql(Place { node: at + 1, column: link.to.column })
    from = @place_sql(Place { node: join.parent, column: link.from.column })
    lines.push("JOIN {@table_sql(at + 1)} ON {to} = {from}")
  }

  lines
}

fn Scope.filter_lines(self, conditions_before: Size) -> List<Text> {
  var lines = List<Text>()
  for at, filter in @query.filters {
    keyword = keyword_after(conditions_before + at)
    lines.push("{keyword} {@place_sql(filter.place)} {test_sql(@db, @query, filter)}")
  }

  lines
}

fn keyword_after(conditions: Int) -> Str {
  if conditions == 0 { "WHERE" } else { "AND" }
}

// A node goes by its table's name, with a number if that's taken.
fn node_aliases(db: Database, query: Query, taken: [Text]) -> List<Text> {
  var aliases: List<Text> = copy taken
  for node in 0..query.node_count() {
    name = db.tables[query.table_of(db, node)].name
    var alias = "{name}", number = 1
    while aliases.any(other => is_same_name(other, alias)) {
      number += 1
      alias = "{name}_{number}"
    }

    aliases.push(alias)
  }

  aliases.split_off(taken.size)
}

fn Scope.table_sql(self, node: Size) -> Text {
  (name, alias) = (@db.tables[@query.table_of(@db, node)].name[..], @aliases[node][..])
  if alias == name { name_sql(name) } else { "{name_sql(name)} AS {name_sql(alias)}" }
}

fn Scope.place_sql(self, place: Place) -> Text {
  column = name_sql(@db.column(@query.column_id(@db, place)).name)
  if @is_qualified { "{name_sql(@aliases[place.node])}.{column}" } else { column }
}

fn test_sql(db: Database, query: Query, filter: Filter) -> Text {
  if filter.code == null_code {
    return if filter.comparison is :equals { "IS NULL" } else { "IS NOT NULL" }
  }

  column = db.column(query.column_id(db, filter.place))
  value = column.values[filter.code]
  "{filter.comparison.symbol} {if column.kind is :number { "{value}" } else { text_sql(value) }}"
}

fn name_sql(name: Str) -> Text {
  lower = name.lower_ascii()
  is_plain = name.bytes.all(byte => byte.is_letter() or byte.is_digit() or byte == '_')
    and not name[0].is_digit()
    and not keywords.words().has(lower)
  if is_plain { name } else { "\"{name.replace("\"", "\"\"")}\"" }
}

// A control character is spelled out, so that the query is safe to print and still means the same.
fn text_sql(text: Str) -> Text {
  var out = "'"
  for char in text.chars {
    if char == '\'' {
      out.add("''")
    } else if char.is_unsafe_to_print() {
      out.add("' || char({Int(char)}) || '")
    } else {
      out.push_char(char)
    }
  }

  out + "'"
}
