import server/scenarios
import /src/samples { book, manuscript, sheet_json }
import /src/scenes { add_volume, sign_up, with_server }

with scenarios

test "a proposal follows the press's style, and opens again when a chapter adds to it" {
  with_server(() => {
    ann = sign_up("ann")
    volume = add_volume(ann)
    _ = ann.put("{volume}/chapters/1", manuscript("", [book("Mahfuz", "1956", "Palace Walk")]))
    _ = ann.put("{volume}/chapters/2", manuscript("", [book("Mahfouz", "1956", "Palace Walk")]))
    expect ann.get("{volume}/review").int_at("proposals.size") == 0

    _ = ann.put("/style", sheet_json)
    review = ann.get("{volume}/review")
    expect review.int_at("proposals.0.references.1.chapter") == 2
    expect review.json_at("proposals.0.is_ruled") == "false"

    expect ann.post("{volume}/rulings", `{"works":[[1,2]]}`).status() == 204
    expect ann.get("{volume}/review").json_at("proposals.0.is_ruled") == "true"
    expect ann.get("{volume}/review").json_at("bibliography.0.references") == "[1,2]"

    _ = ann.put("{volume}/chapters/3", manuscript("", [book("Mahfoudh", "1956", "Palace Walk")]))
    expect ann.get("{volume}/review").json_at("proposals.0.is_ruled") == "false"
    expect ann.post("{volume}/rulings", `{"works":[[1,3]]}`).text_at("error")
      == "reference_left_out"
  })
}

test "a ruling can't merge editions unawares, or a reference that has changed" {
  with_server(() => {
    ann = sign_up("ann")
    volume = add_volume(ann)
    _ = ann.put("{volume}/chapters/1", manuscript("", [book("Said", "1978", "Orientalism")]))
    _ = ann.put("{volume}/chapters/2", manuscript("", [book("Said", "2003", "Orientalism")]))
    expect ann.get("{volume}/review").json_at("kept_apart.0.differences") == `["year"]`
    expect ann.post("{volume}/rulings", `{"works":[[1,2]]}`).text_at("error") == "other_edition"

    _ = ann.put("{volume}/chapters/2", manuscript("", [book("Said", "1978", "Beginnings")]))
    late = ann.post("{volume}/rulings", `{"works":[[1,2]],"across_editions":true}`)
    expect late.text_at("error") == "unknown_reference"
  })
}
