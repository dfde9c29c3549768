// The one bound that the proofs put on the size of a list. Nothing here is compiled.

// This is true of every list that a program can hold, so it's no limit on snapshots. But a proof's
// own lists can be of any size, and a lemma that looks for a position with `has` needs the bound.
//
// Keep it wherever it's written, even if `stet prove` passes without it. The prover infers it in
// this project, but not for a program that imports the package, which then couldn't be released.
// slow/callers.sh checks that.
pub spec fn fits_in_memory<T: Exact>(items: [T]) -> Bool { items.size <= 1 << 48 }
