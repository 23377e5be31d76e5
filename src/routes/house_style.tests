import server/scenarios
import /src/samples { sheet_json }
import /src/scenes { sign_up, with_server }

test "a style is saved, and a bad one leaves it as it was" with scenarios {
  with_server(() => {
    ann = sign_up("ann")
    expect ann.get("/style").int_at("equivalents.size") == 0
    expect ann.put("/style", sheet_json).status() == 204

    overlapping =
      ann.put("/style", `{"equivalents":[{"spellings":["Ali"]},{"spellings":["ʿAlī"]}]}`)
    expect overlapping.text_at("error") == "overlapping_equivalents"
    expect ann.put("/style", `{"ignored_prefixes":["van der"]}`).status() == 400
    expect ann.put("/style", `{"equivalents":[{"spellings":["-"]}]}`).status() == 400
    expect ann.get("/style").text_at("equivalents.0.print") == "Mahfouz"
  })
}

test "order_years is always shown, is false if it's left out, and takes no other value"
    with scenarios {
  with_server(() => {
    ann = sign_up("ann")
    expect ann.get("/style").json_at("order_years") == "false"
    expect ann.put("/style", `{"order_years":true}`).status() == 204
    for value in [`"yes"`, `"true"`, "1", "0", "null", "[]"] {
      expect ann.put("/style", "\{\"order_years\":{value}}").status() == 400
      expect ann.get("/style").json_at("order_years") == "true"
    }

    expect ann.put("/style", sheet_json).status() == 204
    expect ann.get("/style").json_at("order_years") == "false"
  })
}
