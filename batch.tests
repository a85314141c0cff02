fn minute(n: Int) -> Moment { Moment.epoch() + n * 1m }

fn enters(at: Int, stage: u8) -> Event { Event { at: minute(at), action: :enter(StageId(stage)) } }

test "the longest lead gets the first lane, and rows leave out finished lanes" {
  leads: List<List<Event>> = [
    [enters(5, 1), Event { at: minute(6), action: :pause }],
    [enters(3, 2)],
    [enters(7, 3), enters(8, 4), Event { at: minute(9), action: :resume }],
  ]

  batch = Batch.pack(leads, 0, 5, minute(10))
  expect batch.groups == [Group { leads: [2, 0, 1], first_slot: 0, widths: [3, 2, 1, 0] }]
  expect batch.codes[..6] == [3, 1, 2, 4, pause_code, resume_code]
  expect load_row(batch.codes, 3, 2, no_stage)[..3] == [4, pause_code, no_stage]
  expect batch.earliest == minute(3)
}

test "events are sorted, ties keep their order, and later ones are left out" {
  lead: List<Event> = [enters(10, 0), enters(11, 1), enters(4, 3), enters(4, 2)]
  batch = Batch.pack([lead], 0, 4, minute(10))
  expect batch.codes[..4] == [3, 2, 0, no_stage]
  expect batch.earliest == minute(4)
}

test "one long lead takes no room in the other lanes" {
  leads = List.filled_by(40, i => List.filled(if i == 7 { 500 } else { 1 }, enters(0, 0)))
  batch = Batch.pack(leads, 0, 1, minute(0))
  expect batch.codes.size == 539 + lane_count
  expect batch.groups.map(group => group.first_slot) == [0, 515, 531]
}

test "a stage that the rules don't have is refused" {
  leads: List<List<Event>> = [[enters(0, 2)], [enters(0, 3)]]
  expect Batch.pack(leads, 1024, 3, minute(0)) fails UnknownStage { lead: 1025 }
}
