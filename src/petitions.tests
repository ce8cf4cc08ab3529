import ./helpers { add_impurities, plant_grain, spots_from, spots_where, with_areas }

fn citizens_named_by(askers: [GrainId]) -> List<List<GrainId>> {
  brought_by(askers).map(petition => petition.citizens)
}

test "those who can ask have over 20 cells and were never named, and the elder wins a tie" {
  sheet = with_areas([21, 20, 30, 40, 30])
  expect who_can_ask(sheet, Set()) == [0, 4, 3, 5, 1]
  expect who_can_ask(sheet, Set.of([GrainId(0), 3])) == [4, 5, 1]
}

test "with four who can ask, nobody does" {
  expect brought_by([9, 8, 7, 6]).is_empty() and brought_by([]).is_empty()
}

test "Shelter names the last three, Wall the last, and Ambition the middle or the later middle" {
  expect brought_by([9, 8, 7, 6, 5]).map(petition => petition.kind) == [:shelter, :wall, :ambition]
  expect citizens_named_by([9, 8, 7, 6, 5]) == [[7, 6, 5], [5], [7]]
  expect citizens_named_by([9, 8, 7, 6, 5, 4]) == [[6, 5, 4], [4], [6]]
}

fn attempt(kind: Kind, citizens: [GrainId], run: Size = 0, endured: Size = 0) -> Attempt {
  Attempt {
    petition: Petition { kind, citizens },
    impurities_at_start: 0,
    steps_run: run,
    steps_endured: endured,
  }
}

test "30 days on end win Shelter and Wall, even as the 60 end, and never win Ambition" {
  (sheet, kind) = (with_areas([21]), each(Kind.shelter, :wall))
  expect attempt(kind, [1], run: 3599, endured: 1799).outcome(sheet) is none
  expect attempt(kind, [1], run: each(1800, 3600), endured: 1800).outcome(sheet) == :granted
  expect attempt(kind, [1], run: 3600, endured: 1799).outcome(sheet) == :out_of_time
  expect attempt(:ambition, [1], run: 3600, endured: 3600).outcome(sheet) == :out_of_time
}

test "the loss of any one citizen beats a grant at the same moment" {
  var sheet = with_areas([21, 21, 21])
  id: GrainId = each(1, 2, 3)
  add_impurities(edit sheet, spots_from(21 * (id - 1), 21))
  expect attempt(:shelter, [1, 2, 3], run: 1800, endured: 1800).outcome(sheet) == :lost(id)
}

test "of two who are buried at once, the reason is the first that's named, and not the impurities" {
  var sheet = with_areas([21, 21, 21])
  add_impurities(edit sheet, spots_from(0, 42))
  expect attempt(:shelter, [3, 2, 1]).outcome(sheet) == :lost(2)
}

test "a citizen who's cut in two still lives" {
  var sheet = with_areas([21])
  add_impurities(edit sheet, spots_from(1, 19))
  expect attempt(:wall, [1], run: 1800, endured: 1800).outcome(sheet) == :granted
}

test "a petition that began with 10 impurities is open at 34, and fails at 35" {
  var sheet = with_areas([21])
  open = Attempt { ..attempt(each(Kind.all), [1]), impurities_at_start: 10 }
  add_impurities(edit sheet, spots_from(100, 34))
  expect open.outcome(sheet) is none and open.spare_impurities(sheet) == 0
  add_impurities(edit sheet, spots_from(200, 1))
  expect open.outcome(sheet) == :too_many_impurities
}

test "Ambition goes by whole areas, a tie won't do, and the 25th impurity beats the grant" {
  // Grain 1 has 100 cells in one piece. So has grain 19, in two, and nobody else has as many.
  var sheet = with_areas([100] + List.filled(17, 97))
  plant_grain(edit sheet, spots_where(spot => 520 <= spot < 580 or spot >= 1832))
  ambition = attempt(:ambition, [19])
  others = each(0, 23, 24)
  add_impurities(edit sheet, spots_from(1000, others))
  expect ambition.outcome(sheet) is none and ambition.petition.largest_rival(sheet) == 1

  add_impurities(edit sheet, spots_from(0, 1))
  expect ambition.outcome(sheet)
    == if others == 24 { Outcome.too_many_impurities } else { :granted }
}

test "of equal rivals the elder is the largest, and a citizen with no rival has its Ambition" {
  expect attempt(:ambition, [0]).petition.largest_rival(with_areas([21, 30, 30])) == 2
  expect attempt(:ambition, [0]).outcome(Sheet.single_crystal()) == :granted
}
