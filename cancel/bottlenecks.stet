// Looks for the few waiters that most of a core's circles pass through.
//
// Such a waiter needn't be a hub, since one mistaken wait can close all the circles. But whoever
// follows the waits at random keeps coming back to it.

import random
import ../steps/progress { Progress }
import ../stuck { Cost }
import ./waits { shut_inputs }

// These trade time, which test/scale.stet measures, against cost, which tests/culprits.tests does.
const most_walks = 256
const steps_per_waiter = 8
const fewest_steps = 2000
const most_steps = 200_000

// A walk is a miss if it frees few gates for its steps, and only so many of those are made. One
// that frees a part of the core for itself isn't, so the parts can be many.
const steps_per_freed = 64
const most_misses = 16

// The first misses each pick one waiter. After that, there may be many culprits on the same
// circles, so each picks twice as many as the last.
const careful_misses = 7

// By the time that one gate has had this many visits, it's clear which are the busy ones.
const enough_visits = 200

// Returns members that are worth canceling, the best first. They may not be enough to free the
// core, and some may be needless. It leaves `progress` as it found it.
pub fn find_bottlenecks(edit progress: Progress, members: [Size], costs: [Cost]) -> List<Size> {
  mark = progress.order.size
  var rng = random.new(0)  // The seed is fixed, so that a snapshot always gets the same report.

  // Those that cost nothing would always look best, and use up the walks.
  var found = members.filter(member => costs[member] == 0)
  progress.force(found)
  var stuck = copy members, misses = 0
  for _ in 0..most_walks {
    stuck.retain(member => not progress.is_open[member])
    if stuck.is_empty() or misses == most_misses { break }

    // Squaring the visits favors one waiter on all the circles over cheap ones on a few each.
    var visited = walk(progress, stuck, edit rng)
    visited.sort_by(stop => F64(costs[stop.gate]) / F64(stop.visits * stop.visits))
    best = visited.first_items(1 << max(misses - careful_misses, 0)).map(stop => stop.gate)
    found.extend(best)
    first_freed = progress.force(best)
    freed = progress.order.size - first_freed
    if visited.sum(stop => stop.visits) > freed * steps_per_freed { misses += 1 }
  }

  progress.rewind(mark)
  found
}

type Stop { gate: Size, unmet_inputs: List<Size>, visits: Int = 0 }

// Follows unmet waits at random, and returns the waiters that it visited.
fn walk(progress: Progress, stuck: [Size], edit rng: random.Rng) -> List<Stop> {
  var stops = Map<Size, Stop>(), at = stuck[0]
  for _ in 0..(stuck.size * steps_per_waiter).clamp(fewest_steps, most_steps) {
    edit stop =
      stops.get_or_insert_by(at, () => Stop { gate: at, unmet_inputs: shut_inputs(progress, at) })

    stop.visits += 1
    if stop.visits == enough_visits { break }

    // An impossible condition may lead nowhere.
    at = rng.choice(stop.unmet_inputs) else stuck[rng.below(stuck.size)]
  }

  stops.values().filter(stop => stop.gate < progress.circuit.waiter_count)
}
