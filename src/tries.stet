// What came of each try of a command, and of all its tries together.
import ./owners { Owners }
import ./sightings { Sighting }

pub type Ending = exited(Int) | killed(Int) | timed_out

// One run of a command.
pub data Try {
  command: Text,
  ending: Ending,
  rounds: Int,  // How many times its processes were sampled.
  saw_software: Bool,
  hidden_programs: List<Text> = [],
  had_leftovers: Bool = false,
  was_suspended: Bool = false,  // The audit was, so the command went on unwatched.
  seen: List<Sighting>,
  owners: Owners,  // Those that its files had when they were used.
}

// How a command went in all of its tries, and how well it could be watched.
pub data Outcome {
  command: Text,
  tries: Int,
  ending: Ending,  // Of the last try.
  rounds: Int,
  saw_software: Bool,  // In the last try.
  saw_software_earlier: Bool,
  hidden_programs: List<Text>,
  had_leftovers: Bool,
  was_suspended: Bool,
}

// A later try makes up for a failure, but not for what went unwatched, which it may not do again.
pub spec fn Outcome.sums_up(self, tries: [Try]) -> Bool {
  @tries == tries.size
    and (tries.last() is some(last)
      and @command == last.command
      and @ending == last.ending
      and @saw_software == last.saw_software)
    and @was_suspended == (any one in tries { one.was_suspended })
    and every program: Text {
      @hidden_programs.has(program) == any one in tries { one.hidden_programs.has(program) }
    }
}

pub fn Outcome.of(tries: [Try]) -> Outcome {
  require not tries.is_empty()

  claim result.sums_up(tries)

  last = tries[tries.size - 1]
  Outcome {
    command: last.command,
    tries: tries.size,
    ending: last.ending,
    rounds: tries.sum(one => one.rounds),
    saw_software: last.saw_software,
    saw_software_earlier: tries[..tries.size - 1].any(one => one.saw_software),
    hidden_programs: Set.of(tries.flat_map(one => one.hidden_programs)).keys(),
    had_leftovers: tries.any(one => one.had_leftovers),
    was_suspended: tries.any(one => one.was_suspended),
  }
}
