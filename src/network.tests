import ./drawing { Pipe }
import ./samples { ring_and_lane }

// Returns the field that's blamed once the ring has been spoiled.
fn blamed_field(spoil: fn(edit Drawing)) -> Text? {
  var drawing = ring_and_lane()
  spoil(edit drawing)
  _ = Network.of(drawing) catch e { return error.field_of(e) }
  none
}

test "a drawing that doesn't make sense is refused at the field that's wrong" {
  expect blamed_field(_ => {}) is none
  expect blamed_field(it => it.pipes[1].id = "west") == "pipes[1].id"
  expect blamed_field(it => it.pipes[1].to = "A") == "pipes[1].to"
  expect blamed_field(it => it.pipes.push(Pipe { id: "lost", from: "X", to: "Y" })) == "pipes[5]"
  expect blamed_field(it => it.valves[1].id = "west-W") == "valves[1].id"
  expect blamed_field(it => it.valves[1].pipe = "A") == "valves[1].pipe"
  expect blamed_field(it => it.valves[1].at = "C") == "valves[1].at"
  expect blamed_field(it => it.valves[1].at = "X") == "valves[1].at"
  expect blamed_field(it => it.valves[1].at = "W") == "valves[1].at"
  expect blamed_field(it => it.sources = ["west"]) == "sources[0]"
  expect blamed_field(it => it.sources = []) == "pipes[0]"
  expect blamed_field(it => it.buildings[1].id = "west flats") == "buildings[1].id"
  expect blamed_field(it => it.buildings[1].pipe = "A") == "buildings[1].pipe"
}

test "any drawing is either accepted or refused with a 400" (drawing: Drawing) {
  _ = Network.of(drawing) catch e {
    expect e.status == 400
    return
  }
}

// A saved layout is compared with a new one, so a release mustn't number the parts differently.
test "junctions and joints are numbered in the order that the pipes name them" {
  layout = Network.of(ring_and_lane()).layout
  expect layout.joints.map(joint => Int(joint.junction)) == [5, 6, 6, 7, 7, 8, 8, 5, 7, 9]
  expect layout.joints_at[..2] == [[0, 1], [2, 3]]
  expect layout.joints_at[5..] == [[0, 7], [1, 2], [3, 4, 8], [5, 6], [9]]
}
