fn split(text: Str) -> Text { tokens(text).map(token => token.text).join("|") }

expect split("") == ""
expect split("al-Jabartī  (1998a)") == "al|-|Jabartī|  |(|1998a|)"
expect split("Sa'id's ‘Abduh ʿAli") == "Sa'id|'|s| |‘|Abduh| |ʿAli"
expect split("Mah\u{ad}fuz 1956\u{200e})") == "Mah\u{ad}fuz| |1956|\u{200e}|)"

expect fold("Maḥfūẓ") == "mahfuz"
expect fold("Mah\u{323}fu\u{304}z\u{323}") == "mahfuz"
expect fold("ʿAbd al-Raḥmān") == "abdalrahman"
expect fold("Sa'id") == fold("Saʿīd")
expect fold("Łukasz Ørsted") == "lukaszorsted"

test "the tokens cover the text, in order" (text: Text) {
  var end = 0
  for token in tokens(text) {
    expect token.start == end and text.slice(token.start, token.end) == token.text
    end = token.end
  }

  expect end == text.size
}
