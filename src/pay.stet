// Merges callouts into paid blocks.
import ../share/spans { Minute, Span }
import ../share/terms { BlockMinutes }

// The time in which a night may pay. What's outside it is paid by the person's other nights.
pub data Unpaid { from: Minute = Int.min_value(), to: Minute = Int.max_value() }

pub fn blocks(work: [Span], minimum: BlockMinutes, unpaid: Unpaid = Unpaid {}) -> List<Span> {
  // No minute is paid twice, whether by two of these blocks or by another night.
  claim every later in 0..result.size {
    every earlier in 0..later { result[earlier].to <= result[later].from }
  }

  claim every block in result { unpaid.from <= block.from and block.to <= unpaid.to }

  // Every minute of work is paid.
  claim every job in work { is_covered(job, result, unpaid) }

  // Each block has the length that the agreement gives it, unless it meets another night's pay.
  claim are_earned(result, work, minimum)
  claim every block in result {
    if carries_on(block, work) { block.from == unpaid.from }
  }

  claim every block in result {
    if is_cut_short(block, work, minimum) { block.to == unpaid.to and unpaid.to < Int.max_value() }
  }

  // A call that begins in the very minute that a block ends earns its own minimum. That goes for
  // the night before's block too, unless an earlier call has extended it.
  claim every job in work {
    follows_block = (any block in result { block.to == job.from })
      or (job.from == unpaid.from and not is_under_way(job.from, work))
    if follows_block and job.from < unpaid.to {
      any block in result {
        block.from == job.from and block.to >= min(job.from + minimum, unpaid.to)
      }
    }
  }

  var paid = List<Span>(), paid_until = unpaid.from
  jobs = work.sorted_by(job => job.from)
  for at, job in jobs {
    invariant paid_until == (paid.last()?.to else unpaid.from)
    invariant if paid.last() is some(latest) and at < jobs.size {
      latest.from <= max(jobs[at].from, unpaid.from)
    }

    invariant every done in 0..at { is_covered(jobs[done], paid, unpaid) }

    opens_block = job.from >= paid_until
    from = max(job.from, paid_until)
    to = min(if opens_block { max(job.to, from + minimum) } else { job.to }, unpaid.to)
    if to <= from { continue }

    if opens_block or paid.is_empty() {
      paid.push(Span { from, to })
    } else {
      paid[paid.size - 1] = Span { from: paid[paid.size - 1].from, to }
    }

    paid_until = to
  }

  paid
}

spec fn is_covered(job: Span, paid: [Span], unpaid: Unpaid) -> Bool {
  (from, to) = (max(job.from, unpaid.from), min(job.to, unpaid.to))
  to <= from or any block in paid { block.from <= from and to <= block.to }
}

// These say what the agreement allows. They're for claims and rules, so `blocks` mustn't call them.
pub fn are_earned(paid: [Span], work: [Span], minimum: BlockMinutes) -> Bool {
  every at in 0..paid.size {
    is_earned(paid[at], work, minimum)
      and (at == 0 or not carries_on(paid[at], work))
      and every earlier in 0..at { paid[earlier].to <= paid[at].from }
  }
}

// A block begins with work. It only outlasts its minimum while a call that began within it is
// still running, and one that carries on from the night before has had its minimum already.
fn is_earned(block: Span, work: [Span], minimum: BlockMinutes) -> Bool {
  padding = if carries_on(block, work) { 0 } else { minimum }
  (work.any(job => job.from <= block.from < job.to)) and every minute in block.from..block.to {
    i128(minute) - block.from < padding or is_under_way(minute, work)
  }
}

pub fn is_cut_short(block: Span, work: [Span], minimum: BlockMinutes) -> Bool {
  i128(block.to) - block.from < minimum and not carries_on(block, work)
}

fn carries_on(block: Span, work: [Span]) -> Bool { is_under_way(block.from, work) }

// Whether a call that began before this minute is still running.
fn is_under_way(minute: Minute, work: [Span]) -> Bool {
  work.any(job => job.from < minute < job.to)
}
