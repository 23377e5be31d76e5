import ./samples { book, numbered }

// Gives the family name that stands in for each of `merged`, with a "?" if it's only in his place.
fn standing_in(kept: Str, merged: Str) -> Text {
  listed = numbered([book(kept, "1933", "Talks"), book(merged, "1933", "Talks")])
  find(listed[0], listed[1..], (_, name) => Who { family: name.family, given: name.given })
    .map(((_, other)) => {
      stand_in = other else return copy "-"
      stand_in.credit.name.family + if stand_in.has_same_family { "" } else { "?" }
    })
    .join(" ")
}

test standing_in {
  "Hakim; Amin", "Amin; Hakim"             => "- -"
  "Hakim, T.; Amin", "Amin; Hakim, Tawfiq" => "- Hakim"
  "Hakim", "Hakeem"                        => "Hakim"
  "Adonis", "Said; Amin"                   => "Adonis? -"
}
