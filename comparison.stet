// How other deadlines would change what was missed.

import ./deadlines { Miss }
import ./rules { TeamId }

// How many misses a team is charged with, under each set of deadlines.
pub data TeamChange { team: TeamId, current: Int = 0, proposed: Int = 0 }

// An overall deadline that's missed either way, but by different teams.
pub data Reassignment { current: Miss, proposed: Miss }

// The last three lists are in order of lead.
pub data Comparison {
  teams: List<TeamChange>,
  // These are only missed under the proposed deadlines.
  added: List<Miss> = [],
  // These are only missed under the current ones.
  cleared: List<Miss> = [],
  reassigned: List<Reassignment> = [],
}

// Merges two lists of misses, which are in a Report's order.
internal fn compare_misses(teams: [TeamId], current: [Miss], proposed: [Miss]) -> Comparison {
  var comparison = Comparison { teams: teams.map(team => TeamChange { team }) }
  for miss in current { comparison.teams[Int(miss.team)].current += 1 }
  for miss in proposed { comparison.teams[Int(miss.team)].proposed += 1 }

  var next: Size = 0
  for miss in current {
    while proposed.get(next) is some(other) and deadline_key(other) < deadline_key(miss) {
      comparison.added.push(other)
      next += 1
    }

    if proposed.get(next) is some(other) and deadline_key(other) == deadline_key(miss) {
      if other.team != miss.team {
        comparison.reassigned.push(Reassignment { current: miss, proposed: other })
      }

      next += 1
    } else {
      comparison.cleared.push(miss)
    }
  }

  comparison.added.extend(proposed[next..])
  comparison
}

// Identifies the deadline that was missed, however long it was, and sorts in a Report's order.
fn deadline_key(miss: Miss) -> (Int, Int) {
  match miss.kind {
    :visit(entered) => (miss.lead, entered.micros())
    :overall => (miss.lead, Int.max_value())
  }
}

internal fn join_comparisons(teams: [TeamId], parts: [Comparison]) -> Comparison {
  Comparison {
    teams: teams.map(team => TeamChange {
      team,
      current: parts.sum(each => each.teams[Int(team)].current),
      proposed: parts.sum(each => each.teams[Int(team)].proposed),
    }),
    added: parts.flat_map(each => each.added),
    cleared: parts.flat_map(each => each.cleared),
    reassigned: parts.flat_map(each => each.reassigned),
  }
}
