// A generic function is only proved for the types that it's given, so this gives it the usual two.

import ./stuck { Report, Waiter, analyze }

pub fn analyze_texts(waiters: [Waiter<Text>], exact_up_to: Size) -> Report<Text> {
  analyze(waiters, exact_up_to)
}

pub fn analyze_ints(waiters: [Waiter<Int>], exact_up_to: Size) -> Report<Int> {
  analyze(waiters, exact_up_to)
}
