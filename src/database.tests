import ./packages { Problem }

fn entries(package: Package) -> List<Text> { package.depends.map(entry => entry.names.join("|")) }

expect parse("").is_empty()

test "only the fields that matter are read" {
  installed = parse("""
    Package: web
    Status: install ok installed
    Pre-Depends: zip
    Recommends: docs (no matter
    Depends: sh | ksh, mailer,
     tls:any (>= 3)
    Description: a server
     Essential: yes
     .
    Provides: httpd (= 1),
    \tserver


    essential:yes
    PACKAGE: base:amd64
    """)

  expect installed.keys() == ["web", "base"]
  expect entries(installed["web"]) == ["zip", "sh|ksh", "mailer", "tls"]
  expect installed["web"].provides == ["httpd", "server"]
  expect not installed["web"].is_essential
  expect installed["base"] == Package { is_essential: true }
}

test "a stanza counts only if its status ends in the word installed" {
  (status, counts) = each(
    ("install ok installed", true),
    ("hold ok\n installed ", true),
    ("install ok half-installed", false),
    ("purge ok not-installed", false),
    ("deinstall ok config-files", false),
    ("", false),
  )

  expect parse("Package: a\nStatus: {status}\n").has("a") == counts
}

test "the installed stanzas of one name are merged" {
  stanzas: List<Text> = [
    "Package: a\nEssential: yes\nDepends: b\nProvides: x",
    "Package: a\nStatus: purge ok config-files\nDepends: c\nProvides: y",
    "Package: a\nEssential: no\nDepends: d\nProvides: z",
  ]

  merged = parse(stanzas.join(each("\n\n", "\r\n\r\n", "\n \t\n")))["a"]
  expect merged.is_essential and entries(merged) == ["b", "d"] and merged.provides == ["x", "z"]
}

test "a mistake is refused at its own line" {
  (stanza, line, problem) = each(
    ("Status: install ok installed\nDepends: a", 1, Problem.no_package),
    ("Package:", 1, Problem.not_a_name),
    ("Package: a b", 1, Problem.not_a_name),
    ("Package: a\nDepends: b\nPackage: c", 3, Problem.second_package),
    (" Package: a", 1, Problem.not_a_field),
    ("Package: a\nnonsense", 2, Problem.not_a_field),
    ("Package: a\n: b", 2, Problem.not_a_field),
    ("Package: a\nDepends: b,\nc (>= 1:2)", 3, Problem.not_a_field),
    ("Package: a\nDepends: b,\n c (>= 3\nProvides: d)", 3, Problem.not_a_version),
    ("Package: a\nProvides: b(c)", 2, Problem.not_a_version),
    ("Package: a\nStatus: purge ok config-files\nPre-Depends: b |", 3, Problem.not_a_choice),
  )

  expect parse("\nPackage: z\n\n\n{stanza}\n") fails BadLine { line_number: 4 + line, problem }
}
