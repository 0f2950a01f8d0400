import ./refusal { Refusal }

fn refusal_of(text: Str, declared: Declarations = Declarations {}) -> Text {
  _ = Table.from_csv("t", text, declared, []) catch e { return e.message }
  "accepted"
}

test "a table is read with its kinds and standard spellings" {
  text = "id, price,day,zip\n1,3.50,2026-01-31,10\n2,,,20\n"
  made = Table.from_csv("t", text, Declarations { key: "ID", text_columns: ["zip"] }, [])

  expect made.column_names() == ["id", "price", "day", "zip"]
  expect made.columns.map(column => column.kind) == [:number, :number, :date, :text]
  expect made.key == 0 and made.row_count() == 2
  expect made.row(0) == ["1", "3.5", "2026-01-31", "10"]
  expect made.row(1) == ["2", "", "", "20"]
}

test "a reference takes the kind of its key" {
  rooms = Table.from_csv("rooms", "code\nA\n1.0\n", Declarations { key: "code" }, [])
  declared = Declarations { references: [("room", "Rooms")] }
  lessons = Table.from_csv("lessons", "room\n1.0\n", declared, [rooms])

  expect lessons.row(0) == ["1.0"]
  expect lessons.references == [Reference { column: 0, target: "rooms" }]
  expect Table.from_csv(" ", "a\n", Declarations {}, []) fails Refusal { .. }
}

test "a table can refer to itself by a key that refers to another" {
  people = Table.from_csv("people", "code\n1\n2\nA\n", Declarations { key: "code" }, [])
  declared = Declarations { key: "id", references: [("boss", "staff"), ("id", "people")] }
  staff = Table.from_csv("staff", "id,boss\n1,\n2,1\n", declared, [people])
  expect staff.columns.map(column => column.kind) == [:text, :text]
}

test "a bad file or declaration is refused" {
  keyed = Declarations { key: "a" }
  expect refusal_of("") == "the file has no header"
  expect refusal_of("a,b\n1\n").starts_with("the file isn't valid CSV: ")
  expect refusal_of("a,A\n") == "two columns are called A"
  expect refusal_of("a, \n") == "column 2 needs a printable name"
  expect refusal_of("b\n", keyed) == "there's no column called a"
  expect refusal_of("a\n1\n1.0\n", keyed) == "two rows have 1 as their key a"
  expect refusal_of("a,b\n,1\n", keyed) == "the key a can't be empty"
  expect refusal_of("a\n", Declarations { references: [("a", "t")] }) == "t has no key to refer to"
  expect refusal_of("a\n", Declarations { references: [("a", "u")] }) == "there's no table called u"
  expect refusal_of("a,b\n1,x\n", Declarations { ..keyed, references: [("b", "t")] })
    == "b holds numbers, and x isn't one"
  expect refusal_of("a,b\n", Declarations { ..keyed, references: [("b", "t"), ("B", "t")] })
    == "b has two references"
}

test "no text makes the reader panic" (text: Text) { _ = refusal_of(text) }
