import zone { Zone }
import ./calendar { Calendar, Shift, Weekday, WorkingHours }
import ./rows { Rows, load_row, scratch_size }

fn minute(n: Int) -> Moment { Moment.epoch() + n * 1m }

fn enters(at: Int, stage: u8) -> Event { Event { at: minute(at), action: :enter(StageId(stage)) } }

fn pack(leads: [List<Event>], as_of: Int) -> Batch? {
  slices = List.filled_by(leads.size, i => leads[i][..])
  var batch = Batch.lay_out(slices, 0, minute(0))
  for position in 0..batch.groups.size {
    if not batch.pack_group(position, slices, 5, Period {
      first: minute(0),
      as_of: minute(as_of),
    }) {
      return none
    }
  }

  batch
}

fn Batch.rows(self) -> Rows {
  always = WorkingHours.new(Zone.new_utc(), [Shift { days: Weekday.all, start: 0h, end: 24h }])
  var rows = Rows.new(scratch_size(self))
  rows.unpack(self, @groups[0], Calendar.new(always, minute(0), minute(10)))
  rows
}

test "the longest lead gets the first lane, and rows leave out finished lanes" {
  leads: List<List<Event>> = [
    [enters(5, 1), Event { at: minute(6), action: :pause }],
    [enters(3, 2)],
    [enters(7, 3), enters(8, 4), Event { at: minute(9), action: :resume }],
  ]

  batch = pack(leads, 10) else panic("the events are valid")
  expect batch.groups is [group] and group.leads[..3] == [2, 0, 1] and group.first_slot == 0
  expect batch.widths == [3, 2, 1, 0]

  rows = batch.rows()
  expect rows.codes[..6] == [3, 1, 2, 4, pause_code, resume_code]
  expect rows.minutes[..6] == [7, 5, 3, 8, 6, 9]
  expect load_row(rows.codes, 3, 2, no_stage)[..3] == [4, pause_code, no_stage]
  expect check_events(leads, 5, minute(10)) == minute(3)
}

test "events are sorted, ties keep their order, and later ones only end the lead" {
  // Short and long leads are sorted in different ways.
  extra = List.filled(each(0, 12, 13, 100), enters(12, 4))
  lead = extra + [enters(11, 1), enters(10, 0), enters(4, 3), enters(4, 2)]
  batch = pack([lead], 10) else panic("the events are valid")
  expect batch.rows().codes[..3] == [3, 2, 0]
  expect batch.rows().codes[3..lead.size].all(code => code == no_stage)
  expect batch.time_at(0) == minute(4) and batch.time_at(3) == minute(10)
  expect check_events([lead], 5, minute(10)) == minute(4)
}

test "one long lead takes no room in the other lanes" {
  leads = List.filled_by(40, i => List.filled(if i == 7 { 500 } else { 1 }, enters(0, 0)))
  batch = pack(leads, 0) else panic("the events are valid")
  expect batch.words.size == 539 + lane_count
  expect batch.groups.map(group => group.first_slot) == [0, 515, 531]
}

test "a stage that the rules don't have is refused, even after the end" {
  bad: List<Event> = [enters(each(0, 1), 5)]
  expect pack([[enters(0, 4)], bad], 0) is none

  leads =
    List.filled_by(max_batch_size + 3, i => if i > max_batch_size { bad } else { [enters(0, 4)] })
  expect check_events(leads, 5, minute(0)) fails UnknownStage { lead: 4097 }
}

test "an event before the period isn't packed" {
  later = List.filled(each(0, 1, 20), enters(5, 0))
  expect pack([later + [Event { at: minute(0) - 1us, action: :pause }]], 10) is none
}

test "a lead's last events are dropped if they're after the end, unless they have to be refused" {
  lead = [enters(12, 0), enters(10, 1), enters(11, 2), enters(13, 1)]
  expect trim_late(lead, 3, minute(10)) == lead[..2]
  expect trim_late(lead, 2, minute(10)) == lead[..3]
  expect trim_late(lead, 3, minute(9)).is_empty()
}
