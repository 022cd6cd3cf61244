// The stored systems, numbered so that their relations can be worked out.
import ./relations { Chain, Relations, leads_to }
import ./state { State, System, Systems }

// Whether one of the two is the other, or depends on it however indirectly.
pub spec fn are_related(systems: Systems, a: Str, b: Str) -> Bool {
  depends_on(systems.contents(), a, b) or depends_on(systems.contents(), b, a)
}

spec fn depends_on(systems: Recorded, from: Str, to: Str) -> Bool {
  opaque
  any trail: Trail { trail.joins(systems, from, to) }
}

type Recorded = SpecMap<Text, System>

// The names of systems, each of which is recorded as depending on the next.
spec data Trail { names: List<Text> }

spec fn Trail.joins(self, systems: Recorded, from: Str, to: Str) -> Bool {
  @names.size > 0
    and @names[0] == from
    and @names[@names.size - 1] == to
    and every at in 1..@names.size { depends_directly(systems, @names[at - 1], @names[at]) }
}

spec fn depends_directly(systems: Recorded, from: Str, to: Str) -> Bool {
  systems.get(from) is some(system) and any name in system.depends_on { name == to }
}

pub type SystemMap { pub readonly numbers: Map<Text, Int>, pub readonly relations: Relations }

// Whether different names have different numbers, which are related just when the systems are.
pub spec fn SystemMap.describes(self, systems: Systems) -> Bool {
  every a: Text {
    every b: Text {
      if @numbers.get(a) is some(first) and @numbers.get(b) is some(second) {
        (first == second) == (a == b)
          and @relations.relates(first, second) == are_related(systems, a, b)
      }
    }
  }
}

pub fn SystemMap.new(state: State) -> SystemMap {
  claim result.describes(state.systems)
  claim every name: Text {
    result.numbers.has(name) == (state.systems.row(name) is not none)
  }

  rows = state.systems.all().to_list()
  var numbers = Map<Text, Int>()
  for number, (name, _) in rows {
    invariant every known: Text {
      if numbers.get(known) is some(at) { 0 <= at < number and rows[at].0 == known }
    }

    invariant every done in 0..number { numbers.has(rows[done].0) }

    numbers[name] = number
  }

  direct = rows.map(((_, system)) => {
    system.depends_on.map(name => numbers.get(name) else panic("a dependency is recorded"))
  })

  spec names = rows.map(row => row.0)
  prove is_numbering(state.systems.contents(), names, numbers, direct)
  prove every a: Text {
    every b: Text {
      if numbers.get(a) is some(first) and numbers.get(b) is some(second) {
        leads_to(direct, first, second) == depends_on(state.systems.contents(), a, b)
      }
    }
  } by {
    chains_match_trails(state.systems.contents(), names, numbers, direct, a, b)
  }

  SystemMap { numbers, relations: Relations(direct) }
}

spec fn is_numbering(
  systems: Recorded,
  names: [Text],
  numbers: Map<Text, Int>,
  direct: [List<Int>],
) -> Bool {
  direct.size == names.size
    and (every name: Text {
      if numbers.get(name) is some(at) { 0 <= at < names.size and names[at] == name }
    })
    and every at, name in names {
      systems.get(name) is some(system)
        and direct[at].size == system.depends_on.size
        and every i in 0..direct[at].size { numbers.get(system.depends_on[i]) == direct[at][i] }
    }
}

proof fn chains_match_trails(
  systems: Recorded,
  names: [Text],
  numbers: Map<Text, Int>,
  direct: [List<Int>],
  a: Str,
  b: Str,
) {
  require is_numbering(systems, names, numbers, direct), numbers.has(a), numbers.has(b)
  claim leads_to(direct, numbers[a], numbers[b]) == depends_on(systems, a, b)

  prove every chain: Chain {
    if chain.joins(direct, numbers[a], numbers[b]) { depends_on(systems, a, b) }
  } by {
    spec trail = Trail { names: chain.systems.map(at => names.get(at) else "") }
    prove every at in 1..trail.names.size {
      depends_directly(systems, trail.names[at - 1], trail.names[at])
    }
  }

  prove every trail: Trail {
    if trail.joins(systems, a, b) { leads_to(direct, numbers[a], numbers[b]) }
  } by {
    prove every at in 0..trail.names.size { numbers.has(trail.names[at]) }
    spec chain = Chain { systems: trail.names.map(name => numbers.get(name) else 0) }
    prove every at in 1..chain.systems.size { direct[chain.systems[at - 1]].has(chain.systems[at]) }
  }
}

pub fn SystemMap.number(self, name: Str) -> Int {
  claim @numbers.get(name) == result

  @numbers.get(name) else panic("the system is recorded")
}

// The systems that can't change together with this one, including itself, in order of name.
pub fn SystemMap.related_to(self, name: Str) -> List<Text> {
  system = @number(name)
  @numbers.keys().filter(other => @relations.are_related(system, @number(other)))
}
