// Splits the shut gates into strongly connected components, by a path-based depth-first search. It
// takes linear time, and doesn't recurse.
//
// The package `graph` can do this too, but it claims nothing about its components, and the proofs
// about cores rest on these.

import ../proofs/gates { is_closed, labels_connect, labels_descend }
import ./circuit { Gate }
import ./progress { Progress }

// Labels each shut gate with its component, counting from 1. An open gate's label is 0.
pub fn component_labels(progress: Progress) -> List<Size> {
  claim never panics
  claim terminates
  claim labels_descend(progress.circuit.gates, progress.order, result)
  claim labels_connect(progress.circuit.gates, progress.order, result)

  var search = Search(progress)
  for root in 0..progress.circuit.gates.size {
    invariant every earlier in 0..root { search.marks[earlier] is not :unseen }

    if search.marks[root] is :unseen { search.label_from(root) }
  }

  search.marks.map(mark => if mark is :labeled(label) {
    label
  } else {
    panic("the stack ends empty")
  })
}

type Mark = unseen | stacked(place: Size) | labeled(label: Size)

// A run of the stack whose gates are known to wait on each other. It ends where the next begins.
type Group { start: Size, first_wait: Size }

type Search {
  progress: read Progress,
  marks: List<Mark>,
  last_label: Size = 0,
  // The gates that have been seen but not labeled. Each waits on all that come after it.
  stack: List<Size> = [],
  groups: List<Group> = [],
  // The inputs of the stack's gates that have yet to be followed, a group at a time.
  waits: List<Size> = [],
}
  claim @marks.size == @progress.circuit.gates.size and every wait in @waits { wait < @marks.size }
  claim @last_label + @groups.size + unseen_count(@marks) <= @marks.size
  claim marks_match(@marks, @stack) and groups_fit(@groups, @stack.size, @waits.size)
  claim labeled_descend(@progress.circuit.gates, @progress.order, @marks, @last_label)
  claim no_wait_is_lost(@progress.circuit.gates, @marks, @stack, @groups, @waits)
  claim every part: List<Size> {
    if is_closed(@progress.circuit.gates, @progress.order, part) {
      labeled_connect(part, @marks)
        and stack_connects(part, @stack, @groups)
        and waits_connect(part, @progress.order, @stack, @groups, @waits)
    }
  }
  claim every method { identical(@progress, old @progress) }
  claim every method {
    every gate, mark in old @marks { mark is :unseen or @marks[gate] is not :unseen }
  }

fn Search.new(progress: Progress) -> Search {
  claim identical(result.progress, progress) and result.groups.is_empty()

  Search {
    progress,
    marks: progress.is_open.map(is_open => if is_open { Mark.labeled(0) } else { :unseen }),
  }
}

// Labels this gate, and all that it waits on.
fn Search.label_from(edit self, root: Size) {
  proved require @groups.is_empty() and root < @marks.size and @marks[root] is :unseen
  claim @groups.is_empty() and @marks[root] is not :unseen

  @enter(root)
  while @groups.last() is some(group) {
    decreases (unseen_count(@marks), @waits.size + @groups.size)

    if @waits.size == group.first_wait {
      @label_last_group()
      continue
    }

    // A wait on a new gate stays on the list, and is looked at again after that gate's own.
    input = @waits[@waits.size - 1]
    match @marks[input] {
      :unseen => @enter(input)
      :stacked(place) => @close_circle(place)
      :labeled(_) => @drop_wait()
    }
  }
}

fn Search.enter(edit self, gate: Size) {
  proved require gate < @marks.size and @marks[gate] is :unseen
  proved require @groups.is_empty() or is_next_wait(@groups, @waits, gate)
  claim @marks[gate] is not :unseen

  @marks[gate] = :stacked(@stack.size)
  @groups.push(Group { start: @stack.size, first_wait: @waits.size })
  @stack.push(gate)
  @waits.extend(@progress.circuit.gates[gate].inputs)
}

// The next wait leads back to this place in the stack, so all the groups from there on are one.
fn Search.close_circle(edit self, place: Size) {
  proved require place < @stack.size and is_next_wait(@groups, @waits, @stack[place])

  merged = @groups.find_last_where(group => group.start <= place) else panic("a group starts at 0")
  @groups.truncate(merged + 1)
  _ = @waits.pop()
}

fn Search.drop_wait(edit self) {
  proved require @waits.last() is some(input)
    and is_next_wait(@groups, @waits, input)
    and @marks[input] is :labeled(_)

  _ = @waits.pop()
}

// A group that has no wait left to follow is a whole component.
fn Search.label_last_group(edit self) {
  proved require @groups.last() is some(group) and group.first_wait == @waits.size

  start = @groups.remove(@groups.size - 1).start
  @last_label += 1
  label_all(edit @marks, @stack[start..], @last_label)
  @stack.truncate(start)
}

fn label_all(edit marks: List<Mark>, gates: [Size], label: Size) {
  proved require every gate in gates { gate < marks.size }
  claim unseen_count(marks) <= unseen_count(old marks)
  claim marks.size == old marks.size and every gate, mark in old marks {
    marks[gate] == if gates.has(gate) { Mark.labeled(label) } else { mark }
  }

  for gate in gates { marks[gate] = :labeled(label) }
}

spec fn is_next_wait(groups: [Group], waits: [Size], input: Size) -> Bool {
  groups.size > 0
    and groups[groups.size - 1].first_wait < waits.size
    and waits[waits.size - 1] == input
}

spec fn marks_match(marks: [Mark], stack: [Size]) -> Bool {
  (every place, gate in stack { gate < marks.size and marks[gate] == Mark.stacked(place) })
    and every gate, mark in marks {
      if mark is :stacked(place) { place < stack.size and stack[place] == gate }
    }
}

spec fn groups_fit(groups: [Group], stack_size: Int, wait_count: Int) -> Bool {
  (if groups.size == 0 { stack_size == 0 } else { groups[0].start == 0 })
    and every later, group in groups {
      group.start < stack_size and group.first_wait <= wait_count and every earlier in 0..later {
        groups[earlier].start < group.start and groups[earlier].first_wait <= group.first_wait
      }
    }
}

// Just the open gates have the label 0, and a gate is labeled no sooner than its inputs.
spec fn labeled_descend(gates: [Gate], open: [Size], marks: [Mark], last_label: Size) -> Bool {
  marks.size == gates.size and every gate, mark in marks {
    open.has(gate) == (mark == Mark.labeled(0))
      and if mark is :labeled(label) and label > 0 {
        label <= last_label and every input in gates[gate].inputs {
          input < marks.size and marks[input] is :labeled(lower) and lower <= label
        }
      } else {
        true
      }
  }
}

// A wait that leaves a group and those after it has yet to be followed, or ends at a labeled gate.
spec fn no_wait_is_lost(
  gates: [Gate],
  marks: [Mark],
  stack: [Size],
  groups: [Group],
  waits: [Size],
) -> Bool {
  every group in groups {
    every place in group.start..stack.size {
      stack[place] < gates.size and every input in gates[stack[place]].inputs {
        input < marks.size
          and (marks[input] is :labeled(_)
            or (marks[input] is :stacked(other) and other >= group.start)
            or any at in group.first_wait..waits.size { waits[at] == input })
      }
    }
  }
}

// These three say who waits on whom, by what a closed part has to have if it has a certain gate.

spec fn labeled_connect(part: [Size], marks: [Mark]) -> Bool {
  every first in 0..marks.size {
    every last in 0..marks.size {
      if marks[first] is :labeled(label)
          and label > 0
          and marks[last] == marks[first]
          and part.has(first) {
        part.has(last)
      }
    }
  }
}

spec fn stack_connects(part: [Size], stack: [Size], groups: [Group]) -> Bool {
  (every later in 0..stack.size {
    every earlier in 0..later {
      if part.has(stack[earlier]) { part.has(stack[later]) }
    }
  })
    and every at, group in groups {
      group.start < stack.size and every place in 0..stack.size {
        if (at + 1 == groups.size or place < groups[at + 1].start) and part.has(stack[place]) {
          part.has(stack[group.start])
        }
      }
    }
}

spec fn waits_connect(
  part: [Size],
  open: [Size],
  stack: [Size],
  groups: [Group],
  waits: [Size],
) -> Bool {
  every group in groups {
    group.start < stack.size and every at in group.first_wait..waits.size {
      if part.has(stack[group.start]) { open.has(waits[at]) or part.has(waits[at]) }
    }
  }
}

spec fn unseen_count(marks: [Mark]) -> Int { marks.count(mark => mark is :unseen) }
