// Looks for the few waiters that most of a core's circles pass through.
//
// Such a waiter needn't be a hub, since one mistaken wait can close all the circles. But whoever
// follows the waits at random keeps coming back to it.

import random
import ./progress { Progress }
import ./stuck { Cost }

// These trade time, which test/scale.stet measures, against cost, which tests/culprits.tests does.
const most_walks = 16
const steps_per_waiter = 8
const fewest_steps = 2000
const most_steps = 200_000

// By the time that one gate has had this many visits, it's clear which are the busy ones.
const enough_visits = 200

// Returns members that are worth canceling, the best first, though they may not be enough to free
// the core. It leaves `progress` as it found it.
pub fn find_bottlenecks(edit progress: Progress, members: [Size], costs: [Cost]) -> List<Size> {
  mark = progress.order.size
  var rng = random.new(0)  // The seed is fixed, so that a snapshot always gets the same report.

  // Those that cost nothing would always look best, and use up the walks.
  var found = members.filter(member => costs[member] == 0)
  progress.force(found)
  for _ in 0..most_walks {
    stuck = members.filter(member => not progress.is_open[member])
    if stuck.is_empty() { break }

    // Squaring the visits favors one waiter on all the circles over cheap ones on a few each.
    visited = walk(progress, stuck, edit rng)
    best = visited.min_by(stop => F64(costs[stop.gate]) / F64(stop.visits * stop.visits))
      else panic("a walk starts at a waiter")
    found.push(best.gate)
    progress.force([best.gate])
  }

  progress.rewind(mark)
  found
}

type Stop { gate: Size, unmet_inputs: List<Size>, visits: Int = 0 }

// Follows unmet waits at random, and returns the waiters that it visited.
fn walk(progress: Progress, stuck: [Size], edit rng: random.Rng) -> List<Stop> {
  var stops = Map<Size, Stop>(), at = stuck[0]
  for _ in 0..(stuck.size * steps_per_waiter).clamp(fewest_steps, most_steps) {
    edit stop = stops.get_or_insert_by(at, () => Stop {
      gate: at,
      unmet_inputs: progress.circuit.gates[at].inputs.filter(input => not progress.is_open[input]),
    })

    stop.visits += 1
    if stop.visits == enough_visits { break }

    // An impossible condition may lead nowhere.
    at = rng.choice(stop.unmet_inputs) else stuck[rng.below(stuck.size)]
  }

  stops.values().filter(stop => stop.gate < progress.circuit.waiter_count)
}
