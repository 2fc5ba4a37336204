// A saved night with its clock and its terms, from which both its pay and its rest are worked out.
import ../share/holidays { Holiday }
import ../share/night_clock { NightClock }
import ../share/terms { Terms }
import ./night { Night }
import ./rates { Tariff }

// `terms` are the award's if it has one, and otherwise the agreement's for its date.
pub data DatedNight { clock: NightClock, terms: Terms, saved: Night }
  where saved.award is none or saved.award?.terms == terms

pub fn DatedNight.tariff(self, take listed: List<Holiday>) -> Tariff {
  Tariff { terms: @terms, clock: @clock, holidays: listed }
}
