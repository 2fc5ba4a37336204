import ./clocks { day, entry, zone_named }
import ./night { Callout }

// Makes a night in London from callouts such as "23:40-00:20".
pub fn night_of(date: Str, calls: [Text]) -> DatedNight {
  clock = clocks.for_night(zone_named("Europe/London"), day(date))
  callouts = calls.map(call => Callout { id: 0, work: entry(call[..5], call[6..]).work(clock) })
  DatedNight { clock, terms: Terms { hourly_rate: 30 }, saved: Night(callouts) }
}
