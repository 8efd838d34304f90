// Runs the maintainer's commands in turn, with their retries.
import ./findings { Evidence }
import ./gathering { evidence_of, keeps_packaged }
import ./launch { Launcher }
import ./owner_table { Table }
import ./scope { Scope }
import ./tries { Outcome, Try }
import ./watch { Timing }

pub type Retries = Int where 0 <= it <= 100

pub data Plan { commands: List<Text>, retries: Retries, timing: Timing }

// These are just the tries that were made.
spec fn were_watched(tries: [Try]) -> Bool {
  tries.size == watch.run.calls.size
    and (every kept in tries {
      any watch.run returned made { identical(kept, made) }
    })
    and after watch.run returned made {
      any kept in tries { identical(kept, made) }
    }
}

// Runs a command until it succeeds, or has had all of its retries.
fn watch_tries(
  launcher: Launcher,
  command: Str,
  edit named: Scope,
  edit listed: Table,
  plan: Plan,
) -> List<Try> {
  // It's never run too often, or again after it has succeeded, and it isn't given up on early.
  claim watch.run.calls.size <= plan.retries + 1
  claim before watch.run(_, line, _, _, timing) {
    line == command
      and timing.timeout == plan.timing.timeout
      and every watch.run returned earlier { earlier.ending is not :exited(0) }
  }

  claim if succeeds {
    last watch.run returned latest
      and (latest.ending is :exited(0) or watch.run.calls.size == plan.retries + 1)
  }

  // What's returned is just what the tries showed, and ends with the last.
  claim if succeeds { were_watched(result) }
  claim if succeeds {
    last watch.run returned latest and result.last() is some(kept) and identical(kept, latest)
  }

  var tries = List<Try>()
  loop {
    invariant were_watched(tries) and tries.size <= plan.retries

    latest = watch.run(launcher, command, edit named, edit listed, plan.timing)
    has_succeeded = latest.ending is :exited(0)
    tries.push(latest)
    if has_succeeded or tries.size > plan.retries { return tries }
  }
}

pub data Observations { outcomes: List<Outcome>, evidence: List<Evidence> }

pub fn watch_commands(plan: Plan, edit named: Scope, edit listed: Table) -> Observations {
  // Each command gets one series of tries, in its turn, and nothing is run outside those.
  claim never uses watch.run except [watch_tries]
  claim before watch_tries(_, command, _, _, given) {
    plan.commands.get(watch_tries.calls.size) == command and identical(given, plan)
  }

  // No command's outcome is left out, and nor is any packaged file that one of its tries showed.
  claim if succeeds { result.outcomes.size == plan.commands.size }
  claim if succeeds {
    every Outcome.of returned outcome { result.outcomes.has(outcome) }
  }

  claim if succeeds {
    every watch_tries returned tries {
      any outcome in result.outcomes { outcome.sums_up(tries) }
    }
  }

  claim if succeeds {
    after watch.run returned shown { keeps_packaged(result.evidence, shown.seen, shown.owners) }
  }

  // No sighting is made up, and each has the owners that its own try found.
  claim if succeeds {
    every kept in result.evidence {
      any watch.run returned shown {
        shown.seen.has(kept.sighting) and kept.owners == shown.owners.of(kept.sighting)
      }
    }
  }

  launcher = Launcher.new()
  var outcomes = List<Outcome>(), evidence = List<Evidence>()
  for command in plan.commands {
    tries = watch_tries(launcher, command, edit named, edit listed, plan)
    outcomes.push(Outcome.of(tries))
    evidence.append(evidence_of(tries))
  }

  Observations { outcomes, evidence }
}
