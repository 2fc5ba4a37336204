import ../share/steps { Step }
import ./dated_night { night_of }
import ./night { Award, Event }

pub fn accepted(take dated: DatedNight, later: [DatedNight] = []) -> DatedNight {
  offer = Award(dated.tariff([]), blocks_by_night([copy dated] + later)[0])
  for step in [Step.send, :accept] {
    dated.saved.take_step(Event { step, at: Moment.epoch(), by_id: "" }, offer)
  }

  dated
}

fn paid_minutes(nights: [DatedNight]) -> List<Int> {
  blocks_by_night(nights).map(blocks => spans.total_minutes(blocks))
}

test "a block that runs past noon covers the next night's first calls" {
  saturday = night_of("2027-02-27", ["11:30-11:40"])
  expect paid_minutes([copy saturday, night_of("2027-02-28", ["12:30-12:40"])]) == [120, 0]
  expect paid_minutes([copy saturday, night_of("2027-02-28", ["13:00-13:45"])]) == [120, 15]
  expect paid_minutes([saturday, night_of("2027-02-28", ["13:30-13:45"])]) == [120, 120]
}

test "a block stops where the pay of an accepted night begins" {
  sunday = accepted(night_of("2027-02-28", ["12:30-12:40"]))
  expect paid_minutes([night_of("2027-02-27", ["11:30-11:40"]), sunday]) == [60, 120]
}
