// Finds a person's rest. This is given only their actual work, and knows nothing of paid blocks.
import ../share/spans { Minute, Span }

// Returns the first stretch of `length` minutes, from `earliest` on, that has no work in it.
pub fn first_unbroken(work: [Span], earliest: Minute, length: Int) -> Span {
  require length > 0
  claim result.from >= earliest and result.to == result.from + length
  claim every job in work { job.to <= result.from or result.to <= job.from }
  claim result.from == earliest or any job in work { job.to == result.from }

  // Nobody is kept waiting for longer than they need, since any earlier rest would be broken.
  claim every start in earliest..result.from { is_broken(start, length, work) }

  var from = earliest
  jobs = work.sorted_by(job => job.from)
  for job in jobs {
    if job.from < from + length { from = max(from, job.to) }
  }

  Span { from, to: from + length }
}

spec fn is_broken(start: Int, length: Int, work: [Span]) -> Bool {
  any job in work { start < job.to and job.from < start + length }
}
