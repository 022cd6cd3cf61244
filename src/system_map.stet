// The stored systems, numbered so that their relations can be worked out.
import ./relations { Relations }
import ./state { State }

pub type SystemMap { numbers: Map<Text, Int>, pub readonly relations: Relations }

pub fn SystemMap.new(state: State) -> SystemMap {
  var numbers = Map<Text, Int>()
  for number, name in state.systems.all().keys() { numbers[name] = number }
  depends_on = state.systems.all().values().map(system => {
    system.depends_on.map(name => numbers.get(name) else panic("a dependency is recorded"))
  })

  SystemMap { numbers, relations: Relations(depends_on) }
}

pub fn SystemMap.number(self, name: Str) -> Int {
  @numbers.get(name) else panic("the system is recorded")
}

// The systems that can't change together with this one, including itself, in order of name.
pub fn SystemMap.related_to(self, name: Str) -> List<Text> {
  system = @number(name)
  @numbers.keys().filter(other => @relations.are_related(system, @number(other)))
}
