fn split(text: Str) -> Text { tokens(text).map(token => token.text).join("|") }

expect split("") == ""
expect split("al-Jabartī  (1998a)") == "al|-|Jabartī|  |(|1998a|)"
expect split("Sa'id's ‘Abduh ʿAli") == "Sa'id|'|s| |‘|Abduh| |ʿAli"
expect split("Mah\u{ad}fuz 1956\u{200e})") == "Mah\u{ad}fuz| |1956|\u{200e}|)"

expect fold("Maḥfūẓ") == "mahfuz"
expect fold("Mah\u{323}fu\u{304}z\u{323}") == "mahfuz"
expect fold("ʿAbd al-Raḥmān") == "abdalrahman"
expect fold("Sa'id") == fold("Saʿīd")
expect fold("Łukasz Ørsted") == "lukaszorsted"

test "the tokens before an offset and those from it make up the text" {
  all = tokens("see al-Jabartī")
  expect text_of(tokens_before(all, 4)) == "see " and text_of(tokens_from(all, 4)) == "al-Jabartī"
  expect tokens_before(all, 0).is_empty() and tokens_from(all, 15).is_empty()
}

test "the tokens cover the text, in order" (text: Text) {
  var end = 0
  for token in tokens(text) {
    expect token.start == end and text.slice(token.start, token.end) == token.text
    end = token.end
  }

  expect end == text.size
}
