import ./helpers { declaring, seen }
import ./sightings { User }

test "each package lands in its place" {
  zlib = seen(:software, "/libz", ["zlib"])
  words = seen(:unsure(:handed_over), "/words", ["words"])
  local = seen(:software, "/local", [])
  gzip = seen(:unsure(:early_child), "/gzip", ["gzip"])
  evidence = [
    seen(:harness, "/libz", ["zlib"]),
    seen(:harness, "/make", ["make"]),
    seen(:harness, "/sed", ["sed"]),
    seen(:harness, "/fixture", []),
    seen(:software, "/libc", ["libc"]),
    seen(:unsure(:orphan), "/libz", ["zlib"]),
    seen(:unsure(:orphan), "/libc", ["libc"]),
    seen(:harness, "/gzip", ["gzip"]),
    gzip,
    zlib,
    words,
    local,
  ]

  expect compare(declaring(["sed", "libc", "curl", "gzip"]), evidence) == Findings {
    undeclared: [Finding { package: "zlib", witnesses: [zlib] }],
    unsure: [Finding { package: "words", witnesses: [words] }],
    unowned: [local],
    implied: [],
    observed: ["libc"],
    perhaps_used: [Finding { package: "gzip", witnesses: [gzip] }],
    not_observed: ["curl", "sed"],
    harness_only: ["make", "sed"],
  }
}

test "one declared owner covers a shared file, but not the other owner's own files" {
  shared_file = seen(:software, "/shared", ["b", "a"])
  own_file = seen(:software, "/b", ["b"])
  expect compare(declaring([]), [shared_file]).undeclared.map(each => each.package) == ["a", "b"]
  expect compare(declaring(["a"]), [shared_file]).undeclared.is_empty()
  expect compare(declaring(["a"]), [shared_file, own_file]).undeclared
    == [Finding { package: "b", witnesses: [own_file] }]
}

test "the software's own files are never reported, but show that their package was used" {
  plain = seen(each(User.software, User.unsure(:orphan), User.harness), "/tool", [])
  owners: List<Text> = each([], ["tool"])
  own = Evidence { sighting: Sighting { ..plain.sighting, is_own_file: true }, owners }
  expect compare(declaring([]), [own]) == compare(declaring([]), [])
  expect compare(declaring(["tool"]), [own]).not_observed.has("tool")
    == (owners.is_empty() or own.sighting.user is :harness)
}

const awks = "Package: gawk\nProvides: awk, text-tool\n\nPackage: mawk\nProvides: awk"

test "a provider counts as declared, and its use is a use of the name" {
  needs = declaring([each("awk", "awk | sed")], awks)
  sure = compare(needs, [seen(:software, "/gawk", ["gawk"])])
  expect sure.undeclared.is_empty() and sure.observed == ["awk"]

  mawk = seen(:unsure(:orphan), "/mawk", ["mawk"])
  doubted = compare(needs, [mawk])
  expect doubted.unsure.is_empty()
  expect doubted.perhaps_used == [Finding { package: "awk", witnesses: [mawk] }]

  unused = compare(needs, [seen(:harness, "/gawk", ["gawk"])])
  expect unused.not_observed.has("awk") and unused.harness_only == ["gawk"]
}

test "declaring a provider doesn't declare what it provides, or the other providers" {
  found = compare(declaring(["gawk"], awks), [seen(:software, "/f", ["awk", "mawk"])])
  expect found.undeclared.map(each => each.package) == ["awk", "mawk"]
}

test "a declared package isn't only the harness's if the software used its provider" {
  evidence = [seen(:harness, "/f", ["awk", "text-tool"]), seen(:software, "/gawk", ["gawk"])]
  expect compare(declaring(["awk"], awks), evidence).harness_only == ["text-tool"]
}

const linked = """
  Package: a
  Depends: b

  Package: b
  Provides: c
  Depends: c

  Package: c
  """

test "an implied owner covers a shared file, and is listed unless another owner is declared" {
  doubted = seen(:unsure(:orphan), "/shared", ["x", "b"])
  sure = seen(:software, "/b", ["b"])
  found = compare(declaring(["a", "y"], linked), [doubted, sure, seen(:software, "/c", ["c", "y"])])
  expect found.undeclared.is_empty() and found.unsure.is_empty() and found.not_observed == ["a"]
  expect found.implied.map(each => each.finding)
    == [Finding { package: "b", witnesses: [sure, doubted] }]
}

test "only a sure use starts a chain at a side of a choice" {
  user = each(User.software, User.unsure(:orphan), User.harness)
  evidence = [seen(:software, "/b", ["b"]), seen(user, "/a", ["a"])]
  expect compare(declaring(["a | x"], linked), evidence).undeclared.is_empty()
    == (user is :software)
}

test "a provider's use doesn't start a chain at the side that it provides" {
  needs = declaring(["a | x"], "{linked}\n\nPackage: other\nProvides: a")
  found = compare(needs, [seen(:software, "/other", ["other"]), seen(:software, "/b", ["b"])])
  expect found.observed == ["a"] and found.undeclared.map(each => each.package) == ["b"]
}

type Package = a | b | c

test "taking away the harness's sightings changes no verdict" (
  declared: List<Package>,
  uses: List<(User, List<Package>)>,
  is_choice: Bool,
  has_database: Bool,
) {
  entries = declared.map(package => package.name + if is_choice { " | x" } else { "" })
  names = declaring(entries, if has_database { linked } else { "" })
  evidence = uses.map(((user, owners)) => seen(user, "/f", owners.map(owner => "{owner.name}")))
  without_harness = compare(names, evidence.filter(each => each.sighting.user is not :harness))
  expect Findings { ..compare(names, evidence), harness_only: [] } == without_harness
}
