// Times `analyze`, for the scripts in test/ and slow/.

import stuck { Report, analyze }
import ./shapes { Snapshot }

pub data Timed { report: Report<Int>, time: Duration }

pub fn timed(waiters: Snapshot, exact_up_to: Size = 16) -> Timed {
  start = Clock.monotonic()
  report = analyze(waiters, exact_up_to)
  Timed { report, time: Clock.monotonic() - start }
}

// Prints what the answer was and how long it took, and panics if that's over the limit.
pub fn analyze_timed(name: Str, waiters: Snapshot, limit: Duration? = none) -> Report<Int> {
  Timed { report, time } = take timed(waiters)
  Console.print(
    "{name}: {waiters.size} waiters, {report.cores.size} cores, {report.cancel.size} canceled for {report.cancel_cost}, {time.ms()} ms"
  )

  if limit is some(most) and time > most { panic("{name} should take at most {most.ms()} ms") }
  report
}

// The script's argument, by which it multiplies its sizes. It's 1 if there's none.
pub fn scale_argument() -> Int {
  [arg] = Env.args() else return 1
  arg.to_int() else panic("the scale is a whole number")
}
