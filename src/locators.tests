test "pages, an original date or a remark may follow a year" {
  expect may_follow(
    each(
      ", 12).",
      ": 12–14)",
      ":xii)",
      ",\n12)",
      ", p. 12)",
      " p. 12)",
      " at 12)",
      " II)",
      " §3)",
      " ١٢)",
      " passim)",
      " ff.)",
      " n. 3)",
      ", see table B)",
      ", e.g., 12)",
      ", cf. 12)",
      " [1940])",
      " (1940))",
      ", preface)",
      ", *Sugar Street*)",
      " (my translation))",
      " – emphasis added)",
      ", quoted in ",
    )
  )
}

test "a page may come after a semicolon, a bracket or a full stop" {
  expect may_follow(
    each(
      "; 12)",
      "; esp. pp. 12–14)",
      "; see chapter 3)",
      "), 12.",
      "): 12",
      "), p. 12 says so.",
      ") (12)",
      ") [p. 12]",
      ") [1940] says so.",
      ". P. 12.",
    )
  )
}

test "what can't be told from a page or a remark counts as one" {
  expect may_follow(
    each(
      ". 12 people died.",
      " for details)",
      " says so.",
      ") sold 12 copies.",
      "), 12 years apart",
      "). See p. 12.",
      "). “A quotation” (12).",
      "), chapter three",
      "), vol. I says so.",
    )
  )
}

test "prose, a note mark or the way to the next citation is no page" {
  expect not may_follow(
    each(
      "",
      ")",
      "].",
      "?",
      "\n\n12. Houses",
      "; ",
      ", ",
      " and ",
      ", see also ",
      "; but compare ",
      ", cf. ",
      ", among others)",
      "), no one would",
      "), civil war came",
      ") I think",
      ").12 Then",
      ")[12]",
      ".[12]",
      ")¹²",
      "; my emphasis)",
      ") says so.",
      ") says so, in 1952.",
      "). 12 people died.",
      ") says so. It sold 12 copies (1956).",
      ").\n\nSee p. 12.",
    )
  )
}
