test "an object's later visits wait for the round's end, and are made as one" {
  words = [word.with_states(0, 0b1), 0, 0]
  var agenda = Agenda()
  for states in [u32(0b010), 0b100] { agenda.add(Visit { address: 0, states }) }
  agenda.add(Visit { address: 1, states: 0b1 })

  expect agenda.next(words) == Visit { address: 1, states: 0b1 }
  agenda.add(Visit { address: 2, states: 0b1 })
  expect agenda.next(words) == Visit { address: 2, states: 0b1 }
  expect agenda.next(words) == Visit { address: 0, states: 0b110 }
  expect agenda.next(words) is none
}
