import ./findings { compare }
import ./helpers { declaring, seen }
import ./owner_table { Table }
import ./owners { Owners }
import ./sightings { User }
import ./tries { Try }

fn good_try() -> Try {
  var listed = Table.locate([])
  owners = Owners.begin_try(edit listed)
  Try {
    command: "make check",
    ending: :exited(0),
    rounds: 12,
    saw_software: true,
    seen: [],
    owners,
  }
}

fn failed_try(code: Int) -> Try { Try { ..good_try(), ending: :exited(code) } }

fn good_outcome() -> Outcome { Outcome.of([good_try()]) }

test "a report with every section" {
  status = "Package: curl\nDepends: ssl\n\nPackage: ssl\n\nPackage: bash\nEssential: yes"
  found = compare(declaring(["curl", "gzip", "libc"], status), [
    seen(:software, "/libz", ["zlib"]),
    seen(:software, "/libz-data", ["zlib"]),
    seen(:unsure(:handed_over), "/words", ["words"]),
    seen(:software, "/opt/local", []),
    seen(:software, "/libc", ["libc"]),
    seen(:unsure(:preloaded), "/gzip", ["gzip"]),
    seen(:harness, "/make", ["make"]),
    seen(:software, "/libssl", ["ssl"]),
    seen(:software, "/bash", ["bash"]),
  ])

  expect render(found, [good_outcome()], shows_all: false) == """
    Undeclared:
      zlib
        file:    /libz (opened)
        process: 7 tool 'a b'
        command: make check
        and 1 more, which --all lists

    Unsure whether the software or the harness used these, so they don't count:
      words
        file:    /words (opened)
        process: 7 tool 'a b'
        command: make check
        unsure:  the file was already open when the software was first seen
        settle:  name the file with --harness if it's the harness's, or else give the software a command of its own

    Used, but in no package:
      /opt/local
        file:    /opt/local (opened)
        process: 7 tool 'a b'
        command: make check

    Implied by a declared or essential package:
      bash
        via:     bash (essential)
        file:    /bash (opened)
        process: 7 tool 'a b'
        command: make check
      ssl
        via:     curl > ssl
        file:    /libssl (opened)
        process: 7 tool 'a b'
        command: make check

    Declared, but not observed:
      curl
      (These may still be needed: samples miss brief uses, and tests don't reach everything.)

    Declared, and perhaps used:
      gzip
        file:    /gzip (opened)
        process: 7 tool 'a b'
        command: make check
        unsure:  the harness preloaded a library, which may be what uses it
        settle:  run the software without LD_PRELOAD, LD_AUDIT and options that load a module

    Declared and observed:
      libc

    Seen only in the harness:
      make
      (A launcher that hands over at once may be missed. A command of its own settles that. Software that is sourced or imported is missed. Naming the program that loads it with --software settles that.)

    Commands:
      make check
        12 samples

    The software used undeclared packages.

    """
  expect render(found, [good_outcome()], shows_all: true).contains("file:    /libz-data (opened)")
}

test "an unobserved package doesn't spoil the verdict" {
  expect verdict(compare(declaring(["curl"]), []), [good_outcome()]) == :clean
}

test "an unsure package makes the audit inconclusive, unless another is undeclared" {
  words = seen(:unsure(each(Doubt.all)), "/words", ["words"])
  outcome = each(good_outcome(), Outcome { ..good_outcome(), ending: :exited(2) })
  text = render(compare(declaring([]), [words]), [outcome], shows_all: false)
  expect text.ends_with("\nInconclusive: the software may have used undeclared packages.\n")
  expect text.contains("\n    settle:  ")
  expect verdict(compare(declaring([]), [words]), [outcome]).exit_code == 3
  expect verdict(compare(declaring([]), [words, seen(:software, "/libz", ["zlib"])]), [
    outcome,
  ]).exit_code == 1
}

test "an unsure use of a file with a declared owner, or with none, still passes" {
  owners: List<Text> = each([], ["words"], ["other", "words"])
  found = compare(declaring(["words"]), [seen(:unsure(:orphan), "/words", owners)])
  expect verdict(found, [good_outcome()]) == :clean
}

test "a run that saw too little isn't clean, and the report says why" {
  (outcome, why) = each(
    (Outcome { ..good_outcome(), ending: :exited(2) }, "it failed with exit code 2"),
    (Outcome { ..good_outcome(), ending: :killed(11) }, "it was killed by signal 11"),
    (Outcome { ..good_outcome(), ending: :timed_out }, "it ran out of time, and was stopped"),
    (Outcome { ..good_outcome(), saw_software: false }, "no sample saw the software running"),
    (Outcome { ..good_outcome(), hidden_programs: ["sudo"] }, "the system hid the files of sudo"),
  )

  expect verdict(compare(declaring([]), []), [good_outcome(), outcome]) == :incomplete
  expect render(compare(declaring([]), []), [outcome], shows_all: false)
    .contains("incomplete: {why}\n")
  expect verdict(compare(declaring([]), [seen(:software, "/libz", ["zlib"])]), [outcome])
    == :undeclared
}

test "a suspension is the reason that's given, unless a package is undeclared or unsure" {
  outcome = Outcome { ..good_outcome(), ending: :exited(each(0, 2)), was_suspended: true }
  (user, exit_code, reason) = each(
    (User.harness, 3, "Inconclusive: the audit was suspended while it watched a command."),
    (User.unsure(:orphan), 3, "Inconclusive: the software may have used undeclared packages."),
    (User.software, 1, "The software used undeclared packages."),
  )

  found = compare(declaring([]), [seen(user, "/libz", ["zlib"])])
  text = render(found, [good_outcome(), outcome], shows_all: false)
  expect text.count("incomplete: the audit was suspended while it ran\n") == 1
  expect text.ends_with("\n{reason}\n")
  expect verdict(found, [good_outcome(), outcome]).exit_code == exit_code
}

test "a command is listed once, with the samples of all its tries" {
  first = Try { ..failed_try(1), rounds: 2456, had_leftovers: true }
  outcome = Outcome.of([first, Try { ..good_try(), ending: :timed_out }, good_try()])
  expect outcome_lines(outcome) == [
    "  make check",
    "    2,480 samples in 3 tries",
    "    it left processes running, which were stopped",
  ]

  expect verdict(compare(declaring([]), []), [outcome]) == :clean
}

test "if every try fails, just the last one's failure is given" {
  outcome = Outcome.of([failed_try(4), Try { ..failed_try(5), saw_software: each(true, false) }])
  expect gaps_in(outcome) == ["it failed with exit code 5"]
  expect verdict(compare(declaring([]), []), [outcome]) == :incomplete
}

test "a later try doesn't make up for a suspension or a hidden process" {
  (first, why) = each(
    (Try { ..failed_try(1), was_suspended: true }, "the audit was suspended while it ran"),
    (Try { ..failed_try(1), hidden_programs: ["sudo"] }, "the system hid the files of sudo"),
  )

  outcome = Outcome.of([first, each(first, failed_try(1)), good_try()])
  expect gaps_in(outcome) == [why]
  expect verdict(compare(declaring([]), []), [outcome]).exit_code == 3
}

test "the try that succeeds has to show the software, and no other does" {
  failed_unseen = Try { ..failed_try(1), saw_software: false }
  unseen = Try { ..good_try(), saw_software: false }
  expect gaps_in(Outcome.of([failed_unseen, good_try()])) == []
  expect gaps_in(Outcome.of([failed_unseen, unseen])) == ["no sample saw the software running"]
  expect gaps_in(Outcome.of([failed_try(1), failed_unseen, unseen]))
    == ["no sample saw the software running in the try that succeeded"]
}

test "a file's name can't forge a line" {
  found = compare(declaring([]), [seen(:software, "/a\nUndeclared:\n", [])])
  expect not render(found, [], shows_all: false).lines().has("Undeclared:")
}
