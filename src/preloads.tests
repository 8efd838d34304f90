import ./manuals { Manual }

fn names_in(environment: Str) -> Text {
  modules_in(environment).keys().map(each => "{each.interpreter}:{each.name}").join(",")
}

test names_in {
  "PERL5OPT=-Itests -MCover=a\t-mB"                       => "perl:Cover=a,perl:B"
  "PERL5OPT=w MCover -d:Prof"                             => "perl:Cover,perl::Prof"
  "PERL5OPT=-w -IModules -wMCover -r"                     => ""
  "PERL5OPT=-T -MCover"                                   => ""
  "RUBYOPT=--yjit -dwrcover -r json"                      => "ruby:cover,ruby:json"
  "RUBYOPT=rcover"                                        => "ruby:cover"
  "RUBYOPT=-Isrc -I root -W:no-deprecated --enable=frozen-string-literal" => ""
  `NODE_OPTIONS=--inspect "--require" "a b" -r c`         => "node:a b,node:c"
  "NODE_OPTIONS=--import=a --loader b"                    => "node:a,node:b"
  `NODE_OPTIONS=--title "a -r b" --max-old-space-size=64` => ""
  "OLD_PERL5OPT=-MCover\0RUBYOPT="                        => ""
}

test "an option loads a module in a variable just if it does on the command line" {
  (manual, key) =
    each((Manual.perl, "PERL5OPT"), (Manual.ruby, "RUBYOPT"), (Manual.node, "NODE_OPTIONS"))
  for options in manual.running.split(',') {
    arguments = "{manual.name} {options} tool".words().map(word => "{word}")
    expect (options, names_in("{key}={options}") != "") == (options, preloads_module(arguments))
  }
}

test "a variable of any bytes has at most its own interpreter's modules" (text: Text) {
  (interpreter, key) = each(option_variables)
  expect modules_in("{key}={text.cut(0).0}").all(found => found.interpreter == interpreter)
}
