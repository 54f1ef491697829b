// A slow and obvious collector, written from SPEC.md. It shares no code with the package. Objects
// never move, and are named by the order in which they were made.

pub type Cell = nil | number(Int) | link(Int) | poisoned

pub data Object { kind: Int, cells: List<Cell> }

// A kind or an index that's none matches any.
pub data Rule { from: Int, kind: Int?, index: Int?, to: Int }

pub data Variable { cell: Cell, rules: List<Rule>, states: List<Int> }

pub data Model { objects: Map<Int, Object> = Map(), variables: List<Variable> = [] }

pub fn next_states(rules: [Rule], states: [Int], kind: Int, index: Int) -> List<Int> {
  var next = List<Int>()
  for rule in rules {
    is_match = (rule.kind else kind) == kind and (rule.index else index) == index
    if is_match and states.has(rule.from) { next.push_unique(rule.to) }
  }

  next
}

// The objects that plain tracing would keep.
pub fn Model.reachable(self) -> Set<Int> {
  var found = Set<Int>(), pending = @variables.map(variable => variable.cell)
  while pending.pop() is some(cell) {
    if cell is :link(id) and found.add(id) { pending.extend(@object(id).cells) }
  }

  found
}

pub fn Model.object(self, id: Int) -> edit Object { @objects.get(id) else panic("a link dangles") }

// Returns the number of links that it poisons.
pub fn Model.collect(edit self) -> Int {
  var needed = Set<Int>(), taken = Set<(Int, Int)>(), poisoned = 0
  for variable in @variables { @explore(variable, edit needed, edit taken) }

  for edit variable in @variables {
    if variable.cell is :link(_) and variable.states.is_empty() {
      variable.cell = :poisoned
      poisoned += 1
    }
  }

  @objects.retain((id, _) => needed.has(id))
  for id in needed {
    for index, edit cell in @object(id).cells {
      if cell is :link(_) and not taken.has((id, index)) {
        cell = :poisoned
        poisoned += 1
      }
    }
  }

  poisoned
}

fn Model.explore(self, variable: Variable, edit needed: Set<Int>, edit taken: Set<(Int, Int)>) {
  :link(first) = variable.cell else return
  var seen = Set<(Int, Int)>(), pending = variable.states.map(state => (first, state))
  while pending.pop() is some((id, state)) {
    if not seen.add((id, state)) { continue }
    needed.add(id)
    for index, cell in @object(id).cells {
      :link(target) = cell else continue
      for next in next_states(variable.rules, [state], @object(id).kind, index) {
        taken.add((id, index))
        pending.push((target, next))
      }
    }
  }
}
