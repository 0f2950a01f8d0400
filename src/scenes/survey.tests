// A wide table whose columns all hold the same two values.
import server/scenarios
import ./setup { output_of, with_table }

// The 30 answers of each of P0 to P59.
const survey_answers = """
  yynynnnnyynynnynnyynyyyynynyyn nynyynnynyynynnynnnnynynnynnyn yynnnynynnyyyyyynnnnnynyynynny
  nnnnnynnyyyyynyyyynynynyynnyyy nynnnnnnyynnnnynynynyyynyyynny nyynnnynyyynyynnynnyyyynyynyny
  ynynynnnynnnyyynynnynynnnyyyyy yyynnnnnnynynyynynynyynynyyynn nynnyynyyynyyyynyynyyyynnnnnny
  ynyyynnnnnnyynnynynnnyynyynyny nynynnynynnynyyyyyynynyyyynnnn yynyyyyynnynyyyynyynnyyynynnnn
  nynnynnynyynyyynnnnyyynyynnyyn nnynnnyyynyynnnnynyynyynnyynnn nyyynynyyynynnnynnynyynnynnyny
  ynyyynyynyynnnnynnnyynynyyyyny ynnnnnyynnnnnnnynnyynynnnynyny nnnnynynynynnyyynnnnynnnynynyn
  ynynyyyynnnyyynnyynnyynnnynnyn nnynyynnnynyyynynnyyynnnnyyyny yynnnyyyyyyynnnnyyyynynnnyyynn
  nynnnnyyyyyynnnnynyyyynyynnyyn nyyyyynynyyynynynnnnnyyyynnynn ynynynyyyyynyyynnynyyynynnynyn
  nynynynnynnynynyynnnnyynynyynn nynnyyynnnnnnnnyyynnnynnnnnnyy yynnynnnnnnnyyynyyyynyynyynyyy
  yynynnnyynynnnynynnyynnynnynny ynyynnnnnnnnynyynynynnnnyyyynn nnnnnnnynnynyyynnynnnnnnnnnynn
  nyyyyyyyynynynyyynyynnyynynnyn yyynynnnnynyynyynnnnynnyynnynn yynnynyynynyynnnnnnnynnnynyyny
  ynyynnnnyyynyyyyyyynnnyynyyynn nnyynnyynyynyyynnynynyyynnyynn ynynynnynnnnynyyyyyynnynnnnyny
  nynynnyyyyynnnnyynnnyynnyyynyn ynnnnnnnyynyyyyynnnnyyynyyynnn nynnnnnnnyyynyynnyynynynyyynny
  nnnnynnnynnyyynnyyyynnnyyynynn ynyynyynyyyynyynyyyyynnyynyyny yyynnnnyynnnynnynnnynnyynnynnn
  nnnnyyynyyyynyynnyyyyyynnnyyyy nynynnyynynnnynynynynnnyynyyyy nyynyynynyyynnynyyynnnnnnyyyyn
  ynynnyyyynnyyynnyynynynyyynnyy nynnnnnnynynnnynynnnyyyyynnnyn ynynnyynnyyyynnnnnnnyyynnnyyyn
  nyynnyyynnynyynnnyynnyynnyynyy yyyynnyynnnnyyynyynyyyyyyyynny nnnnyyyynnnnynyynnnynynnnnynnn
  nnnyynnnynynnynnyynynynnynnnyy ynyyynnnyyynnnnnnyynyyyyynnyyn nynnnyyynnnnnynnnynynyynnnyyyy
  ynyyyyynyyyyynnyyynynnnyyynyyn ynnnyyyyyyyynyynyynyyynnyynyyy yyyyyyynnnyynynnnnnnynynnyyyyn
  nnnnnnnnnnnynynynyyynyyyynynny nnnynynnyynyynyyynnnnnyynynyyy nnnynyynyyyyynnyyyynnnnynynyny
  """

const survey_examples = """
  n,y,n,y,y,n,P0 n,y,n,n,y,n,P1 y,n,y,n,n,y,P2 y,n,n,y,y,y,P3 y,y,y,n,n,y,P4
  y,y,n,y,n,y,P5 n,y,y,y,y,y,P6 n,y,y,y,n,n,P7 n,n,n,n,n,y,P8 y,y,n,y,n,y,P9
  """

test "a plain SELECT is found when the name is the last cell" with scenarios {
  var lines = "name,{List.filled_by(30, at => "q{at}").join(",")}\n"
  for at, answers in survey_answers.words().list() {
    lines += "P{at},{answers.char_list().map(answer => "{answer}").join(",")}\n"
  }

  wanted = survey_examples.words().list()
  with_table("survey", lines, () => {
    expect output_of("start -w {wanted.join(" -w ")}") == """
      Wanted: {wanted.join("; ")}

      1 candidate fits:

      1. size 0, 60 rows
         SELECT DISTINCT q24, q25, q26, q27, q28, q29, name
         FROM survey

      Searched up to size 1. Larger queries may fit too.

      There's nothing left to ask. See its rows with `qfe run`,
      and correct any with `qfe want ROW` or `qfe reject ROW`.

      """
  })
}
