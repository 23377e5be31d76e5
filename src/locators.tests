test "pages, an original date or a remark may follow a year" {
  expect may_follow(
    each(
      ", 12).",
      ": 12–14)",
      ":xii)",
      ",\n12)",
      ", p. 12)",
      " p. 12)",
      " at 12)",
      " II)",
      " §3)",
      " ١٢)",
      " passim)",
      " ff.)",
      " n. 3)",
      ", see table B)",
      ", e.g., 12)",
      ", cf. 12)",
      " [1940])",
      " (1940))",
      ", preface)",
      ", *Sugar Street*)",
      " (my translation))",
      " – emphasis added)",
      ", quoted in ",
    )
  )
}

test "a page may come after a semicolon, a bracket or a full stop" {
  expect may_follow(
    each(
      "; 12)",
      "; esp. pp. 12–14)",
      "; see chapter 3)",
      "), 12.",
      "): 12",
      "), p. 12 says so.",
      ") (12)",
      ") [p. 12]",
      ") [1940] says so.",
      ". P. 12.",
    )
  )
}

test "prose, a note mark or the way to the next citation is no page" {
  expect not may_follow(
    each(
      "",
      ")",
      "].",
      ". 12 people died.",
      "?",
      "\n\n12. Houses",
      "; ",
      ", ",
      " and ",
      ", see also ",
      "; but compare ",
      ", cf. ",
      ", among others)",
      " for details)",
      " says so.",
      ") sold 12 copies.",
      "), 12 years apart",
      "), no one would",
      "), civil war came",
      ") I think",
      ").12 Then",
      "). See p. 12.",
      ")[12]",
      ".[12]",
      ")¹²",
    )
  )
}
