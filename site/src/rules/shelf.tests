// Each of these could have been written by hand, or by another version of the page.
fn bad_readings() -> List<Text> {
  [
    `{"grain": 91, "turn": 0, "tilt": 0, "stance": "flat"}`,
    `{"grain": 0, "turn": 0, "tilt": 0, "stance": "flat"}`,
    `{"grain": 1, "turn": 360, "tilt": 0, "stance": "flat"}`,
    `{"grain": 1, "turn": 0, "tilt": -46, "stance": "flat"}`,
    `{"grain": 1, "turn": 0.5, "tilt": 0, "stance": "flat"}`,
    `{"grain": 1, "turn": 1e999, "tilt": 0, "stance": "flat"}`,
    `{"grain": 1, "turn": 0, "tilt": 0, "stance": "sideways"}`,
    `{"grain": 1, "grain": 2, "turn": 0, "tilt": 0, "stance": "flat"}`,
    `{"grain": 1}`,
    `"\ud800"`,
    "null",
    "[".repeat(300) + "]".repeat(300),
  ]
}

const young_1 = Label { core: :young, number: 1 }
const deep_2 = Label { core: :deep, number: 2 }

// A shelf with these readings of young slice 1, and this text as the notebook of deep slice 2.
fn read_beside(others: [Reading], notebook: Str) -> Shelf {
  text = `{"notebooks": {"deep/2": ` + notebook + `, "young/1": ` + json.encode(others) + "}}"
  from_text(text) else panic("the whole shelf was set aside")
}

test "a bad reading is left out, and all the others are kept in order" (
  others: List<Reading>,
  before: List<Reading>,
  after: List<Reading>,
) {
  for bad in bad_readings() {
    entries = before.map(it => json.encode(it)) + [bad] + after.map(it => json.encode(it))
    shelf = read_beside(others, "[{entries.join(",")}]")
    expect shelf.readings(young_1) == others
    expect shelf.readings(deep_2) == before + after
  }
}

test "a notebook that isn't a list is left out, and no other is" (others: List<Reading>) {
  for notebook in ["null", "7", `"lost"`, `{"grain": 1}`] {
    shelf = read_beside(others, notebook)
    expect shelf.readings(young_1) == others and shelf.readings(deep_2).is_empty()
  }
}

expect from_text(each("", "[]", `{"notebooks": 7}`, `{"notebooks": {"young/1": [`)) is none

// Notebooks that students already have are filed under these titles, with these fields.
test "a notebook is saved as it always has been" {
  var shelf = Shelf()
  for core in Core.all {
    shelf.record(
      Label { core, number: 999 },
      Reading { grain: 7, turn: 8, tilt: -9, stance: :flat },
    )
  }

  notebook = `[{"grain":7,"turn":8,"tilt":-9,"stance":"flat","test_tilt":0,"was_helped":false}]`
  titled = ["young", "flowing", "deep"].map(core => "\"{core}/999\":{notebook}")
  expect json.encode(shelf) == `{"notebooks":{` + titled.join(",") + "}}"
}
