// A supervisor's steps, which are stopped once if the claim has changed since its sheet was opened.
//
// `calls.deciding_on` isn't enough here. It overlooks a change that brings the button with it, one
// that the reader's own step made, and one that follows Back.
import calls
import router
import time
import ../../share/entries { Note }
import ../../share/spans { Span }
import ../../share/steps { Step }
import ../../src/breakdown { Breakdown }
import ../../src/claims { Standing }
import ../../src/sheet { Sheet }

// What a supervisor checks before deciding. A claim that has gone back to its claimant may have
// other callouts, even if it pays the same.
data Offer {
  night: (Text, time.Date),
  blocks: List<Span>,
  breakdown: Breakdown,
  times_gone_back: Int,
}

// This outlasts a sheet, since Back shows one as it was left, and then starts it over.
var last_shown: Offer? = none

pub helper deciding(person_id: Text, night: Sheet) {
  live offer = Offer {
    night: (person_id, night.clock.date),
    blocks: night.standing.blocks,
    breakdown: night.standing.breakdown,
    times_gone_back: night.history.count(past => past.step is :take_back | :send_back),
  }

  var is_newly_opened = router.arrival is not :back_forward
  var has_changed = false

  task notice_changes {
    restart on @offer

    if not @is_newly_opened and @last_shown?.night == @offer.night and @last_shown != @offer {
      @has_changed = true
    }

    @last_shown = @offer
    @is_newly_opened = false
  }

  pub fn take_step(step: Step, note: Note = "") {
    // No claim has -1 steps, so the server refuses it. Stopping it here instead would let the
    // second half of a double click through.
    checked = if @has_changed {
      Standing { ..night.standing, steps_taken: -1 }
    } else {
      night.standing
    }

    // allow(unchecked-edit): `has_changed` covers the changes that the page has had.
    seen = calls.Seen.of(checked)
    await Server.claims.take_step(person_id, night.clock.date, step, seen, note) catch refusal {
      // They've been stopped now, also for any change that comes with this answer.
      if refusal.code == "changed_elsewhere" {
        await next_draw()
        @has_changed = false
      }

      fail refusal
    }
  }
}
