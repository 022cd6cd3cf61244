// Which systems are related, and so mustn't change together. Systems are numbered from 0 here.

// `needs[a][b]` is true if a is b, or depends on it however indirectly.
pub type Relations { needs: List<List<Bool>> }

// `depends_on` has each system's direct dependencies. They may form cycles.
pub fn Relations.new(depends_on: [List<Int>]) -> Relations {
  claim every a in 0..depends_on.size {
    every b in 0..depends_on.size {
      result.relates(a, b) == (leads_to(depends_on, a, b) or leads_to(depends_on, b, a))
    }
  }

  var needs = List<List<Bool>>()
  for system in 0..depends_on.size { needs.push(needs_of(depends_on, system)) }

  prove every a in 0..depends_on.size {
    every b in 0..depends_on.size { needs[a][b] == leads_to(depends_on, a, b) }
  }

  Relations { needs }
}

// Two systems that only share a dependency aren't related.
pub fn Relations.are_related(self, a: Int, b: Int) -> Bool {
  claim result == @relates(a, b)

  @needs[a][b] or @needs[b][a]
}

pub spec fn Relations.relates(self, a: Int, b: Int) -> Bool {
  @needs.get(a)?.get(b) == true or @needs.get(b)?.get(a) == true
}

fn needs_of(depends_on: [List<Int>], system: Int) -> List<Bool> {
  claim has_all_needs(result, depends_on, system)
  claim has_only_needs(result, depends_on, system)

  var is_needed = List.filled(depends_on.size, false), unvisited: List<Int> = [system]
  is_needed[system] = true
  proof chain_of_one(depends_on, system)
  while unvisited.pop() is some(visited) {
    // So once none is left to visit, every dependency of a marked system is marked.
    invariant every marked in 0..is_needed.size {
      if is_needed[marked] {
        unvisited.has(marked) or are_marked(is_needed, depends_on[marked])
      }
    }

    for at, dependency in depends_on[visited] {
      // The prover doesn't always find this one by itself.
      invariant are_marked(is_needed, depends_on[visited][..at])
      invariant is_needed.size == depends_on.size and is_needed[system] and is_needed[visited]
      invariant has_only_needs(is_needed, depends_on, system)
      invariant every marked in unvisited { 0 <= marked < is_needed.size and is_needed[marked] }
      invariant every marked in 0..is_needed.size {
        if is_needed[marked] and marked != visited {
          unvisited.has(marked) or are_marked(is_needed, depends_on[marked])
        }
      }

      if not is_needed[dependency] {
        proof longer_chain(depends_on, system, visited, dependency)
        is_needed[dependency] = true
        unvisited.push(dependency)
      }
    }
  }

  is_needed
}

// Whether `is_needed` marks the system, and every dependency of whatever it marks.
spec fn has_all_needs(is_needed: [Bool], depends_on: [List<Int>], system: Int) -> Bool {
  is_needed.size == depends_on.size
    and 0 <= system < is_needed.size
    and is_needed[system]
    and every marked in 0..is_needed.size {
      if is_needed[marked] { are_marked(is_needed, depends_on[marked]) }
    }
}

// Whether a chain leads from the system to each one that `is_needed` marks.
spec fn has_only_needs(is_needed: [Bool], depends_on: [List<Int>], system: Int) -> Bool {
  every marked in 0..is_needed.size {
    if is_needed[marked] { leads_to(depends_on, system, marked) }
  }
}

spec fn are_marked(is_needed: [Bool], systems: [Int]) -> Bool {
  every system in systems { 0 <= system < is_needed.size and is_needed[system] }
}

// Whether each system in `chain` depends directly on the next.
spec fn is_chain(depends_on: [List<Int>], chain: [Int]) -> Bool {
  chain.size > 0
    and (every system in chain { 0 <= system < depends_on.size })
    and every at in 1..chain.size { depends_on[chain[at - 1]].has(chain[at]) }
}

pub spec data Chain { systems: List<Int> }

pub spec fn Chain.joins(self, depends_on: [List<Int>], from: Int, to: Int) -> Bool {
  is_chain(depends_on, @systems) and @systems[0] == from and @systems[@systems.size - 1] == to
}

pub spec fn leads_to(depends_on: [List<Int>], from: Int, to: Int) -> Bool {
  opaque
  any chain: Chain { chain.joins(depends_on, from, to) }
}

proof fn chain_of_one(depends_on: [List<Int>], system: Int) {
  require 0 <= system < depends_on.size
  claim leads_to(depends_on, system, system)

  prove Chain { systems: [system] }.joins(depends_on, system, system)
}

proof fn longer_chain(depends_on: [List<Int>], from: Int, last: Int, next: Int) {
  require 0 <= last < depends_on.size, 0 <= next < depends_on.size
  require leads_to(depends_on, from, last), depends_on[last].has(next)
  claim leads_to(depends_on, from, next)

  prove every chain: Chain {
    if chain.joins(depends_on, from, last) { leads_to(depends_on, from, next) }
  } by {
    prove Chain { systems: chain.systems + [next] }.joins(depends_on, from, next)
  }
}
