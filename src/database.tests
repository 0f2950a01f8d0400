import random
import ./refusal { Refusal }
import ./school { school }
import ./tables { Declarations }
import ./values { read_row }

fn Database.name_of(self, id: ColumnId) -> Text { "{@tables[id.table].name}.{@column(id).name}" }

test "the index locates the columns that hold all the values" {
  db = school()
  expect db.columns_holding(["Ann", "Bo"]).map(id => db.name_of(id)) == ["students.name"]
  expect db.columns_holding(["10", "9"]).map(id => db.name_of(id)) == ["students.id"]
  expect db.columns_holding(["Ann", "History"]) == []
}

test "a link leads to the rows with an equal value, and never from an empty cell" {
  db = school()
  expect db.links.size == 8

  for link in db.links {
    for row in 0..db.tables[link.from.table].row_count() {
      cell = db.column(link.from).cell(row)
      var scanned = List<Size>()
      for other in 0..db.tables[link.to.table].row_count() {
        if cell != "" and db.column(link.to).cell(other) == cell { scanned.push(other) }
      }

      expect db.follow(link, row) == scanned
    }
  }
}

test "a link's reverse is the same reference, the other way" {
  db = school()
  for link in db.links {
    back = db.reverse_of(link)
    expect (back.reference, back.from, back.to) == (link.reference, link.to, link.from)
  }
}

test "a reference to a missing row or table is refused" {
  keyed = Declarations { key: "id" }
  rooms = Table.from_csv("rooms", "id\n1\n2\n", keyed, [])
  declared = Declarations { references: [("room", "rooms")] }
  lessons = Table.from_csv("lessons", "room\n2\n", declared, [rooms])

  expect Database([lessons, rooms]).links.size == 2
  expect Database([lessons]) fails Refusal {
    message: "lessons.room refers to rooms, so that table has to stay",
  }

  expect Database([lessons, Table.from_csv("rooms", "id\n1\n", keyed, [])]) fails Refusal {
    message: "lessons.room refers to 2, which rooms wouldn't have",
  }

  expect Database([lessons, Table.from_csv("rooms", "id\n2\nA\n", keyed, [])]) fails Refusal {
    message: "lessons.room is number, but the key of rooms is text",
  }
}

test "references that hold are accepted, in whatever order they're declared" (
  seed: u32,
  to_itself: [Bool; 3],
) {
  key_kind = Declarations {
    key: "code",
    text_columns: if each(true, false) { ["code"] } else { [] },
  }

  other = Table.from_csv("other", "code\n1\n2\n", key_kind, [])

  var rng = random.new(seed), references = List<(Text, Text)>()
  for at, column in ["id", "a", "b"] {
    references.push((column, if to_itself[at] { "t" } else { "other" }))
  }

  rng.shuffle(edit references)
  declared = Declarations { key: "id", references }
  made = Table.from_csv("t", "id,a,b\n1,2,\n2,1,\n", declared, [other])
  expect Database([made, other]).links.size == 6
}

test "a typed value is recognized unless it's unknown or ambiguous" {
  expect school().recognize_rows([read_row("ann, old library ,3.90,")], wanted: [])
    == [["Ann", "Old Library", "3.9", ""]]
  expect school().recognize("Anne") fails Refusal { message: `no table holds the value "Anne"` }

  db = Database([Table.from_csv("t", "word\nPolish\npolish\n", Declarations {}, [])])
  expect db.recognize("polish") == "polish"
  expect db.recognize("POLISH") fails Refusal { message: `"POLISH" could be "Polish" or "polish"` }
}
