test "no ending says that there's no query, and all but one name a limit" (
  ending: Ending,
  limits: Limits,
) {
  text = describe_ending(ending, limits, "qfe")
  expect text.contains(" may fit")
  expect text.contains("limit") == (ending is not :enough(_))
}
