// Merges callouts into paid blocks, and prices them.
import ../share/spans { Minute, Span }
import ../share/terms { BlockMinutes, HourlyRate, Money }

// The time in which a night may pay. What's outside it is paid by the person's other nights.
pub data Unpaid { from: Minute = Int.min_value(), to: Minute = Int.max_value() }

pub fn blocks(work: [Span], minimum: BlockMinutes, unpaid: Unpaid = Unpaid {}) -> List<Span> {
  // No minute is paid twice, whether by two of these blocks or by another night.
  claim every later in 0..result.size {
    every earlier in 0..later { result[earlier].to <= result[later].from }
  }

  claim every block in result { unpaid.from <= block.from and block.to <= unpaid.to }

  // Every minute of work is paid.
  claim every job in work { is_covered(job, result, unpaid) }

  // Each block has the length that the agreement gives it.
  claim every block in result { is_earned(block, work, minimum, unpaid) }

  var paid = List<Span>(), paid_until = unpaid.from
  jobs = work.sorted_by(job => job.from)
  for at, job in jobs {
    invariant paid_until == (paid.last()?.to else unpaid.from)
    invariant if paid.last() is some(latest) and at < jobs.size {
      latest.from <= max(jobs[at].from, unpaid.from)
    }

    invariant every done in 0..at { is_covered(jobs[done], paid, unpaid) }

    opens_block = job.from >= paid_until
    from = max(job.from, paid_until)
    to = min(if opens_block { max(job.to, from + minimum) } else { job.to }, unpaid.to)
    if to <= from { continue }

    if opens_block or paid.is_empty() {
      paid.push(Span { from, to })
    } else {
      paid[paid.size - 1] = Span { from: paid[paid.size - 1].from, to }
    }

    paid_until = to
  }

  paid
}

spec fn is_covered(job: Span, paid: [Span], unpaid: Unpaid) -> Bool {
  (from, to) = (max(job.from, unpaid.from), min(job.to, unpaid.to))
  to <= from or any block in paid { block.from <= from and to <= block.to }
}

// A block begins with a call and lasts for the minimum, and any more of it was worked. One that
// carries on from the night before has had its minimum already.
spec fn is_earned(block: Span, work: [Span], minimum: Int, unpaid: Unpaid) -> Bool {
  minimum_end = min(block.from + minimum, unpaid.to)
  begins_with_call = any job in work { job.from == block.from }
  carries_on = block.from == unpaid.from and was_worked(block.from, block.to, work)
  carries_on
    or (begins_with_call and block.to >= minimum_end and was_worked(minimum_end, block.to, work))
}

spec fn was_worked(from: Int, to: Int, work: [Span]) -> Bool {
  every minute in from..to {
    any job in work { job.from <= minute < job.to }
  }
}

pub fn amount(minutes: Int, rate: HourlyRate) -> Money {
  // It's the nearest hundredth to the exact amount, and a half goes up.
  claim -30 < result.units * 60 - minutes * rate.units <= 30

  Money.units((minutes * rate.units + 30).floor_div(60))
}
