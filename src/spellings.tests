import ./refusal { Refusal }
import ./tables { Declarations, Table }
import ./values { read_row }

fn rejected_by(line: Str, wanted: [Text], contents: Str) -> List<Text> {
  db = Database([Table.from_csv("t", contents, Declarations {}, [])])
  rows_to_reject(db, [read_row(line)], wanted.map(row => read_row(row))).map(row => row.join(","))
}

fn repeated(cell: Str, width: Size) -> Text { List.filled(width, "{cell}").join(",") }

const people = "name,login,note\nbo,bo,x\nCy,cy,CY\n"

test "a column that holds the value as typed has no other spelling, and any other has them all" {
  expect rejected_by("Ann", ["Bo"], "a\nBo\nAnn\nANN\n") == ["Ann"]
  expect rejected_by("ann", ["Bo"], "a,b\nBo,Bo\nAnn,ann\nANN,aNN\n") == ["ANN", "Ann", "ann"]
}

test "the rows are in text order, cell by cell" {
  expect rejected_by("a,b", ["x,x"], "p,q\nx,x\na,a \nb,B\n") == ["a,B", "a,b", "a ,B", "a ,b"]
}

test "a cell that no query could give leaves just the row as it's read" {
  expect rejected_by("cy,x", ["bo,bo"], people) == ["cy,x"]
  expect rejected_by("cy", ["bo", "x"], people) == ["cy"]
  expect rejected_by("{repeated("cy", 99)},x", [repeated("bo", 100)], people).size == 1
}

test "a wanted row is neither rejected as another spelling, nor counted" {
  contents = "a,b\nCy,Cy\nx,cy\n"
  expect rejected_by("cy", ["Cy"], contents) == ["cy"]

  // The spellings form 3 * 3 * 2 rows.
  more = "a,b\nCy,Cy\nCY,CY\nBo,Bo\nx,cy\nx,bo\n"
  expect rejected_by("cy,cy,bo", ["Cy,Cy,Bo", "CY,CY,Bo"], more).size == 16
  expect rejected_by("cy,cy,bo", ["Cy,Cy,Bo", "Bo,Bo,Bo"], more) fails Refusal { .. }
  expect rejected_by("cy,cy,bo", ["Cy,Cy,Bo"], more) fails Refusal {
    message: "cy,cy,bo is ambiguous, since it could be more than 16 rows",
  }
}

test "16 rows are taken, and more are refused without being listed" {
  expect rejected_by(repeated("cy", 4), [repeated("bo", 4)], people).size == 16

  width = each(5, 100)
  expect rejected_by(repeated("cy", width), [repeated("bo", width)], people) fails Refusal { .. }
}

test "a value that's ambiguous or unknown is still refused" {
  expect rejected_by("cY", ["bo"], people) fails Refusal { message: `"cY" could be "Cy" or "cy"` }
  expect rejected_by("di", ["bo"], people) fails Refusal {
    message: `no table holds the value "di"`,
  }
}
