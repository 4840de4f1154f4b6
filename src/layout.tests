// Pipe 0 joins the source, part 2, to part 3. Pipe 1 runs beside it, and has only one valve.
fn twin_mains() -> Layout {
  Layout {
    pipes: ["upper", "lower"],
    joints: [
      Joint { pipe: 0, junction: 2, valve: "a" },
      Joint { pipe: 0, junction: 3, valve: "b" },
      Joint { pipe: 1, junction: 2, valve: "c" },
      Joint { pipe: 1, junction: 3, valve: none },
    ],
    joints_at: [[0, 1], [2, 3], [0, 2], [1, 3]],
    sources: [2],
  }
}

fn dry_after(shut: [Text]) -> List<Bool> { twin_mains().dry_parts(Set.of(shut)) }

test "water goes around a shut valve if there's another way" {
  expect dry_after([]) == [false, false, false, false]
  expect dry_after(["a"]) == [false, false, false, false]
  expect dry_after(["a", "b"]) == [true, false, false, false]
  expect dry_after(["b", "c"]) == [false, true, false, true]
  expect dry_after(["a", "c"]) == [true, true, false, true]
}

fn boundary_of(part: Size, working: [Text]) -> Set<Text>? {
  twin_mains().boundary(Set.of(working), part)
}

test "a boundary is the nearest working valves" {
  expect boundary_of(0, ["a", "b", "c"]) == Set<Text>.of(["a", "b"])
  expect boundary_of(1, ["a", "b", "c"]) == Set<Text>.of(["b", "c"])
  expect boundary_of(0, ["a", "c"]) == Set<Text>.of(["a", "c"])
}

test "a pipe that's joined to a source by no working valve has no boundary" {
  expect boundary_of(0, ["b", "c"]) is none
}
