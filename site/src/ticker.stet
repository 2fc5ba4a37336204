// The time, for screens that change as it passes.
import ../../share/spans

pub var minute = spans.minute_of(Clock.now())

task keep_time {
  loop {
    await sleep(15s)
    @minute = spans.minute_of(Clock.now())
  }
}
