// The ways of solving the problem, and which of them build on which.
import json { Json }
import unicode

pub type MethodId = distinct u16
pub MethodId is Json

// How far a method is from the things themselves. The rows run from concrete to general.
pub table Level | label: Str  | gist: Str {
  concrete      | "Concrete"  | "Handles or acts out the things"
  pictorial     | "Pictorial" | "Draws them"
  numerical     | "Numerical" | "Calculates this one case"
  general       | "General"   | "Works for any case"
}

pub Level is Json

// `needs` has the prerequisites: the methods that the class has to hear before this one.
pub data Method {
  key id: MethodId,
  name: Text,
  level: Level,
  needs: List<MethodId> = [],
  look_for: Text = "",
  is_surprise: Bool = false,
}

pub Method is Json

// Why some methods can't be a ladder.
pub type Flaw = repeated(MethodId) | too_early(method: MethodId, need: MethodId)

// A lesson's methods, in the order that a discussion would climb them.
pub type Ladder { pub readonly methods: List<Method> }
  // No method is there twice, and none is more concrete than one before it.
  // allow(slow-guard): a lesson has a handful of methods.
  claim every later in 0..@methods.size {
    every earlier in 0..later {
      @methods[earlier].id != @methods[later].id
        and Int(@methods[earlier].level) <= Int(@methods[later].level)
    }
  }
  // Each method comes after all of its prerequisites, so those can't go round in a circle.
  // allow(slow-guard): a lesson has a handful of methods.
  claim every at in 0..@methods.size {
    every need in @methods[at].needs {
      any earlier in 0..at { @methods[earlier].id == need }
    }
  }

pub Ladder is Json

pub fn Ladder.new() -> Ladder { Ladder { methods: [] } }

// Sorts the methods by level, and keeps their order within each.
pub fn Ladder.of(unsorted: [Method]) -> Ladder {
  claim if succeeds { is_permutation(result.methods, unsorted) }

  methods = unsorted.sorted_by(method => Int(method.level))
  for at, method in methods {
    if has_method(methods[..at], method.id) { fail Flaw.repeated(method.id) }
    if method.needs.first_where(need => not has_method(methods[..at], need)) is some(need) {
      fail Flaw.too_early(method.id, need)
    }
  }

  Ladder { methods }
}

fn has_method(methods: [Method], id: MethodId) -> Bool { methods.any(method => method.id == id) }

pub fn Ladder.get(self, id: MethodId) -> Method? { @methods.first_where(method => method.id == id) }

pub fn Ladder.named(self, name: Str) -> Method? {
  @methods.first_where(method => unicode.name_key(method.name) == unicode.name_key(name))
}

pub fn Ladder.unused_id(self) -> MethodId {
  var number: u16 = 0
  while has_method(@methods, MethodId(number)) { number += 1 }

  MethodId(number)
}

// Adds a method, or replaces the one with its id. Others in its level make way if they have to.
pub fn Ladder.including(self, method: Method) -> Ladder {
  claim if succeeds {
    every other: Method {
      result.methods.has(other)
        == (other == method or (@methods.has(other) and other.id != method.id))
    }
  }

  var methods = copy @methods
  if methods.find_where(other => other.id == method.id) is some(at) {
    methods[at] = method
  } else {
    methods.push(method)
  }

  Ladder.of(prerequisites_first(methods))
}

// Removes a method. Those that built on it now build on its own prerequisites.
pub fn Ladder.without(self, id: MethodId) -> Ladder {
  claim every method in result.methods { method.id != id }
  claim every method in @methods {
    method.id == id or any kept in result.methods { kept.id == method.id }
  }

  inherited = @get(id)?.needs else []
  var methods = @methods.filter(method => method.id != id)
  for edit method in methods {
    if not method.needs.has(id) { continue }
    method.needs.retain(need => need != id)
    method.needs.append(inherited.filter(need => not method.needs.has(need)))
  }

  Ladder.of(methods) catch _ { panic("removing a rung leaves the rest in order") }
}

pub fn Ladder.all_anticipated(self) -> Ladder {
  Ladder { methods: @methods.map(method => Method { ..method, is_surprise: false }) }
}

// The methods that were there are as they were, and any other is a surprise without prerequisites.
pub spec fn Ladder.only_gains_surprises(self, before: Ladder) -> Bool {
  (every method in before.methods { @methods.has(method) }) and every method in @methods {
    before.methods.has(method) or (method.is_surprise and method.needs.is_empty())
  }
}

// No method builds on itself, or on one that comes after it.
pub spec fn needs_nothing_later(methods: [Method]) -> Bool {
  every later in 0..methods.size {
    every at in 0..=later { not methods[at].needs.has(methods[later].id) }
  }
}

// This method builds on one of these.
pub spec fn waits_for(method: Method, others: [Method]) -> Bool {
  any other in others { method.needs.has(other.id) }
}

// Keeps the given order as far as it can, but has each method wait for its prerequisites.
pub fn prerequisites_first(methods: [Method]) -> List<Method> {
  claim is_permutation(result, methods)
  claim if needs_nothing_later(methods) { result == methods }

  // If any order has each method after its prerequisites, this one does.
  spec is_possible = any other: [Method] {
    is_permutation(other, methods) and needs_nothing_later(other)
  }

  claim if is_possible { needs_nothing_later(result) }

  // A method is overtaken only while it's waiting for a prerequisite.
  claim if is_possible {
    every later in 0..result.size {
      every earlier in 0..later {
        appears_before(methods, result[earlier], result[later])
          or waits_for(result[later], result[earlier..])
      }
    }
  }

  var unplaced = methods.list(), placed = List<Method>()
  while not unplaced.is_empty() {
    invariant is_permutation(placed + unplaced, methods)
    invariant if needs_nothing_later(methods) {
      placed == methods[..placed.size] and unplaced == methods[placed.size..]
    }

    invariant if is_possible {
      every method in placed {
        every other in unplaced { not method.needs.has(other.id) }
      }
    }

    invariant every later in 0..unplaced.size {
      every earlier in 0..later { appears_before(methods, unplaced[earlier], unplaced[later]) }
    }

    invariant if is_possible {
      every earlier in 0..placed.size {
        every method in placed[earlier + 1..] + unplaced {
          appears_before(methods, placed[earlier], method)
            or waits_for(method, placed[earlier..] + unplaced)
        }
      }
    }

    ready = unplaced.find_where(method => not method.needs.any(need => has_method(unplaced, need)))

    prove if is_possible { ready is not none } by { one_is_ready(unplaced, methods) }

    spec were_placed = placed
    spec were_unplaced = unplaced
    prove if ready is some(first) {
      every at in 0..first { waits_for(unplaced[at], unplaced) }
    }

    // Nothing is ready only if the prerequisites are circular, which Ladder.of refuses.
    placed.push(unplaced.remove(ready else 0))
    prove every earlier in 0..placed.size {
      every method in were_placed[earlier..] + were_unplaced {
        (placed[earlier..] + unplaced).has(method)
      }
    }
  }

  placed
}

// Whichever of the unplaced methods is first in a workable order needs none of the others.
proof fn one_is_ready(unplaced: [Method], methods: [Method]) {
  require any other: [Method] {
    is_permutation(other, methods) and needs_nothing_later(other)
  }

  require not unplaced.is_empty() and every method in unplaced { methods.has(method) }
  claim any method in unplaced {
    every other in unplaced { not method.needs.has(other.id) }
  }

  prove every workable: [Method] {
    if is_permutation(workable, methods) and needs_nothing_later(workable) {
      workable.find_where(method => unplaced.has(method)) is some(first)
        and unplaced.has(workable[first])
        and every other in unplaced { not workable[first].needs.has(other.id) }
    }
  }
}

// The letter that marks a method on the chart. It doesn't change when a surprise is added.
pub fn MethodId.letter(self) -> Text {
  (lap, place) = (Int(self) / 26, Int(self) % 26)
  letter = Char(u8(65 + place))
  if lap == 0 { "{letter}" } else { "{letter}{lap + 1}" }
}
