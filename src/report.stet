// Words the findings for the maintainer, and gives the verdict.
import printf
import shlex
import ./findings { Evidence, Finding, Findings, Implied }
import ./needs { Needs }
import ./sightings { Doubt }
import ./tries { Outcome }

// Returns the reasons why this command may have missed a dependency that it was meant to show.
fn gaps_in(outcome: Outcome) -> List<Text> {
  claim result.is_empty()
    == (outcome.ending is :exited(0)
      and outcome.saw_software
      and outcome.hidden_programs.is_empty()
      and not outcome.was_suspended)

  var gaps = List<Text>()
  match outcome.ending {
    :exited(0) => {}
    :exited(code) => gaps.push("it failed with exit code {code}")
    :killed(signal) => gaps.push("it was killed by signal {signal}")
    :timed_out => gaps.push("it ran out of time, and was stopped")
  }

  if outcome.was_suspended { gaps.push("the audit was suspended while it ran") }
  if not outcome.saw_software and not outcome.saw_software_earlier {
    gaps.push("no sample saw the software running")
  } else if not outcome.saw_software and outcome.ending is :exited(0) {
    gaps.push("no sample saw the software running in the try that succeeded")
  }

  for program in outcome.hidden_programs { gaps.push("the system hid the files of {program}") }
  gaps
}

pub table Verdict | exit_code: u8 | message: Str {
  clean           | 0             | "The software wasn't seen to use an undeclared package."
  undeclared      | 1             | "The software used undeclared packages."
  unsure          | 3             | "Inconclusive: the software may have used undeclared packages."
  suspended       | 3             | "Inconclusive: the audit was suspended while it watched a command."
  incomplete      | 3             | "Inconclusive: a command failed or couldn't be watched."
}

pub fn verdict(found: Findings, outcomes: [Outcome]) -> Verdict {
  // Only an undeclared package fails the audit. One that wasn't observed never does.
  claim (result is :undeclared) == (found.undeclared.size > 0)

  // Doubt is given as the reason just if it's the worst that the report lists.
  claim (result is :unsure) == (found.undeclared.size == 0 and found.unsure.size > 0)

  // After those, a suspension is given as the reason just if there was one.
  claim (result is :suspended)
    == (found.undeclared.size == 0
      and found.unsure.size == 0
      and any outcome in outcomes { outcome.was_suspended })

  // An audit that saw too little never passes for a clean one, and any other does.
  claim (result is :clean)
    == (found.undeclared.size == 0 and found.unsure.size == 0 and every outcome in outcomes {
      outcome.ending is :exited(0)
        and outcome.saw_software
        and outcome.hidden_programs.size == 0
        and not outcome.was_suspended
    })

  if not found.undeclared.is_empty() { return :undeclared }
  if not found.unsure.is_empty() { return :unsure }
  if outcomes.all(outcome => gaps_in(outcome).is_empty()) { return :clean }
  if outcomes.any(outcome => outcome.was_suspended) { :suspended } else { :incomplete }
}

// What a build may conclude from the exit code, in terms of the sightings themselves.
pub proof fn exit_code_can_be_trusted(
  needs: Needs,
  evidence: List<Evidence>,
  outcomes: List<Outcome>,
) {
  // Otherwise there's no verdict to trust.
  require findings.compare(needs, evidence) returns _
  require verdict(findings.compare(needs, evidence), outcomes) returns _

  spec found = findings.compare(needs, evidence)
  spec exit_code = verdict(found, outcomes).exit_code

  claim if exit_code == 0 { found.undeclared.is_empty() and found.unsure.is_empty() }

  // An audit that was suspended while it watched a command never passes.
  claim every outcome in outcomes {
    if outcome.was_suspended { exit_code != 0 }
  }

  // Nor does one with a command whose last try failed.
  claim every outcome in outcomes {
    if outcome.ending is not :exited(0) { exit_code != 0 }
  }

  // After a pass, each packaged file that the software may have used is its own, declared or
  // implied.
  claim if exit_code == 0 {
    every seen in evidence {
      if seen.sighting.user is not :harness and not seen.owners.is_empty() {
        not findings.is_undeclared(seen, needs, evidence)
      }
    }
  }

  // Doubt alone never fails the audit.
  claim if exit_code == 1 {
    any seen in evidence {
      seen.sighting.user is :software
        and not seen.owners.is_empty()
        and findings.is_undeclared(seen, needs, evidence)
    }
  }

  // A sound package passes, whatever its harness used, if every command went well.
  claim if (every outcome in outcomes { gaps_in(outcome).is_empty() }) and exit_code != 0 {
    any seen in evidence {
      seen.sighting.user is not :harness
        and not seen.owners.is_empty()
        and findings.is_undeclared(seen, needs, evidence)
    }
  }

  prove if not found.unsure.is_empty() { evidence.has(found.unsure[0].witnesses[0]) }

  prove if exit_code == 1 { evidence.has(found.undeclared[0].witnesses[0]) }
}

const not_observed_warning =
  "These may still be needed: samples miss brief uses, and tests don't reach everything."

const harness_only_warning: Text =
  "A launcher that hands over at once may be missed. A command of its own settles that. "
    + "Software that is sourced or imported is missed. "
    + "Naming the program that loads it with --software settles that."

table remedy(doubt: Doubt) -> Str {
  :handed_over    => "name the file with --harness if it's the harness's, or else give the software a command of its own"
  :early_child    => "give the software a command of its own, with no shell syntax"
  :orphan         => "name its program with --harness if it's the harness's, or else declare the package"
  :shared_process => "name the test program with --software, so that all it uses counts"
  :preloaded      => "run the software without LD_PRELOAD, LD_AUDIT and options that load a module"
}

fn witness_lines(witness: Evidence) -> List<Text> {
  seen = witness.sighting
  var lines: List<Text> = [
    "    file:    {seen.file.path} ({seen.use.name})",
    "    process: {seen.pid} {shlex.join(seen.arguments.map(argument => argument[..]))}",
    "    command: {seen.command}",
  ]

  if witness.owners.size > 1 { lines.push("    owners:  {witness.owners.join(", ")}") }
  if seen.user is :unsure(doubt) {
    lines.push("    unsure:  {doubt.explanation}")
    lines.push("    settle:  {remedy(doubt)}")
  }

  lines
}

fn entry_lines(
  name: Str,
  witnesses: [Evidence],
  shows_all: Bool,
  notes: [Text] = [],
) -> List<Text> {
  var lines: List<Text> = ["  {name}"]
  lines.extend(notes)
  shown = if shows_all { witnesses } else { witnesses.first_items(1) }
  for index, witness in shown {
    if index > 0 { lines.push("") }
    lines.append(witness_lines(witness))
  }

  left_out = witnesses.size - shown.size
  if left_out > 0 { lines.push("    and {left_out} more, which --all lists") }
  lines
}

fn package_lines(packages: [Finding], shows_all: Bool) -> List<Text> {
  packages.flat_map(each => entry_lines(each.package, each.witnesses, shows_all))
}

fn implied_lines(implied: Implied, shows_all: Bool) -> List<Text> {
  var names = copy implied.chain.packages
  if not implied.chain.is_declared { names[0].add(" (essential)") }
  via = "    via:     {names.join(" > ")}"
  entry_lines(implied.finding.package, implied.finding.witnesses, shows_all, notes: [via])
}

fn unowned_lines(unowned: [Evidence], shows_all: Bool) -> List<Text> {
  var by_path = Map<Text, List<Evidence>>()
  for each in unowned {
    by_path.get_or_insert(each.sighting.file.path, []).push(each)
  }

  by_path.keys().sorted().flat_map(path => entry_lines(path, by_path[path], shows_all))
}

fn outcome_lines(outcome: Outcome) -> List<Text> {
  var count = outcome.rounds.with_noun("sample", "samples")
  if outcome.tries > 1 { count.add(" in {outcome.tries} tries") }
  var lines: List<Text> = ["  {outcome.command}", "    {count}"]
  if outcome.had_leftovers {
    lines.push("    it left processes running, which were stopped")
  }

  for gap in gaps_in(outcome) { lines.push("    incomplete: {gap}") }
  lines
}

fn name_lines(names: [Text]) -> List<Text> { names.map(name => "  {name}") }

fn warned_lines(names: [Text], warning: Str) -> List<Text> {
  if names.is_empty() { [] } else { name_lines(names) + ["  ({warning})"] }
}

fn section(title: Str, lines: [Text]) -> List<Text> {
  if lines.is_empty() { [] } else { ["{title}:"] + lines + [""] }
}

pub fn render(found: Findings, outcomes: [Outcome], shows_all: Bool) -> Text {
  sections = [
    section("Undeclared", package_lines(found.undeclared, shows_all)),
    section(
      "Unsure whether the software or the harness used these, so they don't count",
      package_lines(found.unsure, shows_all),
    ),
    section("Used, but in no package", unowned_lines(found.unowned, shows_all)),
    section(
      "Implied by a declared or essential package",
      found.implied.flat_map(each => implied_lines(each, shows_all)),
    ),
    section("Declared, but not observed", warned_lines(found.not_observed, not_observed_warning)),
    section("Declared, and perhaps used", package_lines(found.perhaps_used, shows_all)),
    section("Declared and observed", name_lines(found.observed)),
    section("Seen only in the harness", warned_lines(found.harness_only, harness_only_warning)),
    section("Commands", outcomes.flat_map(outcome_lines)),
  ]

  // The commands choose their own names and arguments, which mustn't forge a line of the report.
  var text = ""
  for lines in sections {
    for line in lines { text.add("{printf.replace_control_chars(line)}\n") }
  }

  text + "{verdict(found, outcomes).message}\n"
}
