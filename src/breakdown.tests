import ../share/terms { HourlyRate, Late, Terms }
import ./agreement { christmas, higher_rates }
import ./clocks { at, day }
import ./rates { blocks_at, london_tariff }

// Describes each part that isn't empty.
pub fn described(parts: Parts) -> List<Text> {
  RateKind.all.filter(kind => parts.get(kind) != Part {}).map(kind => {
    "{parts.get(kind).minutes} {kind.name} {parts.get(kind).amount}"
  })
}

fn priced(tariff: Tariff, times: [Text]) -> Breakdown {
  price(tariff, blocks_at(tariff.clock, times))
}

fn amount(minutes: Int, hourly_rate: HourlyRate) -> Money {
  price(london_tariff("2026-11-09", Terms { hourly_rate }), [Span { from: 0, to: minutes }]).parts
    .amount()
}

expect amount(135, 30) == 67.50
expect amount(1, 0.30) == 0.01 and amount(1, 0.29) == 0

test "a spare hundredth goes to the part that lost most, or in a tie to the later kind" {
  (rate, expected): (HourlyRate, List<Text>) = each(
    (10.03, ["30 ordinary 5.00", "90 late 15.05"]),
    (15.02, ["30 ordinary 5.01", "90 late 22.53"]),
  )
  agreed = Terms { hourly_rate: 10.01, late: Late { rate, start: at("22:00"), end: at("06:00") } }
  expect described(priced(london_tariff("2026-11-09", agreed), ["21:30-23:30"]).parts) == expected
}

test "a night names just the holidays on which it earns the holiday rate" {
  boxing_day = Holiday { date: day("2026-12-26"), name: "Boxing Day" }
  var tariff = london_tariff("2026-12-25")
  tariff.holidays = [christmas, copy boxing_day]
  expect priced(tariff, ["22:00-00:00"]).holidays == [christmas]
  expect priced(tariff, ["22:00-00:01"]).holidays == [christmas, copy boxing_day]
  expect priced(tariff, ["00:00-02:00"]).holidays == [boxing_day]
  tariff.terms.saturday_rate = 80
  expect priced(tariff, ["22:00-00:01"]).holidays == [christmas]
  tariff.terms.holiday_rate = none
  expect priced(tariff, ["22:00-00:01"]).holidays.is_empty()
}

type Minutes = Int where 0 <= it <= 2400

test "the parts are those of handing out the spare hundredths one at a time" (
  lengths: [Minutes; 5],
  agreed: [HourlyRate; 5],
) {
  var stretches = List<Stretch>(), amounts = List<Int>(), lost = List<Int>()
  for i, kind in RateKind.all {
    if lengths[i] > 0 {
      stretches.push(Stretch { span: Span { from: 0, to: lengths[i] }, kind, rate: agreed[i] })
    }

    amounts.push(lengths[i] * agreed[i].units / 60)
    lost.push(lengths[i] * agreed[i].units % 60)
  }

  while lost.sum() >= 30 {
    most = lost.find_last_where(it => it == lost.max()) else panic("there are five")
    amounts[most] += 1
    lost[most] -= 60
  }

  for i, kind in RateKind.all {
    expect parts_of(stretches).get(kind)
      == Part { minutes: lengths[i], amount: Money.units(amounts[i]) }
  }
}
