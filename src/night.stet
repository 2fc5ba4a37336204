// One person's night, as it's saved.
import ../share/entries { Entry, Note }
import ../share/night_clock { NightClock }
import ../share/spans { Minute, Span }
import ../share/terms { Terms }

// The two people who have anything to do with a night.
pub type Party = claimant | supervisor

// An id is unique within its night.
pub data Callout { id: Int, work: Span, note: Note = "" }

pub fn Callout.entry(self, clock: NightClock) -> Entry { Entry.of(@work, @note, clock) }

// What a supervisor accepted. It's saved, so that later terms or callouts can't change it.
pub data Award { terms: Terms, blocks: List<Span> }

pub data Night {
  callouts: List<Callout> = [],
  day_ended: Minute? = none,  // when their ordinary work ended, if they've said
  award: Award? = none,
}

pub fn Night.awarded_blocks(self) -> List<Span> { @award?.blocks else [] }

pub fn Night.callout_work(self) -> List<Span> { @callouts.map(callout => callout.work) }

// The day's work counts as its last minute, which is all that's known of it.
pub fn Night.all_work(self) -> List<Span> {
  var work = @callout_work()
  if @day_ended is some(end) { work.push(Span { from: end - 1, to: end }) }
  work
}
