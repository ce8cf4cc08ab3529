import ./helpers { with_areas }

fn citizens_named_by(askers: [GrainId]) -> List<List<GrainId>> {
  brought_by(askers).map(petition => petition.citizens)
}

test "those who can ask have over 20 cells and were never named, and the elder wins a tie" {
  sheet = with_areas([21, 20, 30, 40, 30])
  expect who_can_ask(sheet, Set()) == [0, 4, 3, 5, 1]
  expect who_can_ask(sheet, Set.of([GrainId(0), 3])) == [4, 5, 1]
}

test "with four who can ask, nobody does" {
  expect brought_by([9, 8, 7, 6]).is_empty() and brought_by([]).is_empty()
}

test "Shelter names the last three, Wall the last, and Ambition the middle or the later middle" {
  expect brought_by([9, 8, 7, 6, 5]).map(petition => petition.kind) == [:shelter, :wall, :ambition]
  expect citizens_named_by([9, 8, 7, 6, 5]) == [[7, 6, 5], [5], [7]]
  expect citizens_named_by([9, 8, 7, 6, 5, 4]) == [[6, 5, 4], [4], [6]]
}
