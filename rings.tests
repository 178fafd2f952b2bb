import random
import ./plan { Plan, Source }

data Wait { asked: List<Size>, needs: List<Size> }

// For each two sources, whether the first waits for the second, directly or not.
fn closure(rules: [Rules], oldest: [Ticket?], waits: [Blocked]) -> List<List<Bool>> {
  var waits_for = List.filled(rules.size, List.filled(rules.size, false))
  for source, ticket in oldest {
    for wait in waits {
      if ticket is none or wait.needs.has(source) { continue }
      is_upstream = wait.asked.any(asked => {
        rules[source].feeders.has(asked)
          and (not rules[asked].feeders.has(source) or wait.ticket < (ticket else 0))
      })

      if is_upstream {
        for needed in wait.needs { waits_for[source][needed] = true }
      }
    }
  }

  for middle in 0..rules.size {
    for from in 0..rules.size {
      for to in 0..rules.size {
        if waits_for[from][middle] and waits_for[middle][to] { waits_for[from][to] = true }
      }
    }
  }

  waits_for
}

test "a source comes after all that it waits for, and shares its place with its ring" (seed: u64) {
  var rng = random.new(seed)
  names = List.filled_by(1 + rng.below(12), name => Size(name))
  rules = Plan.new(names.map(name => Source {
    name,
    max_delay: 1s,
    leads_to: names.filter(_ => rng.below(names.size) == 0),
  })).rules

  drawn = List.filled_by(rng.below(12), _ => {
    asked = names.filter(_ => rng.below(names.size) < 3)
    Wait { asked, needs: asked.filter(_ => rng.below(2) == 0) }
  })

  oldest: List<Ticket?> = names.map(name => drawn.find_where(wait => wait.needs.has(name)))
  var waits = List<Blocked>()
  for ticket, wait in drawn {
    waits.push(Blocked { ticket, asked: wait.asked, needs: wait.needs })
  }

  places = WaitGraph.new(rules, oldest, waits).places()
  waits_for = closure(rules, oldest, waits)
  for a in names {
    for b in names.filter(b => b != a) {
      expect (places[a] == places[b]) == (waits_for[a][b] and waits_for[b][a])
      if waits_for[a][b] { expect places[b] <= places[a] }
    }
  }
}
