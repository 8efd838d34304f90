// Finds the code that's loaded into a process before its own, as a coverage tool is, and tells
// whether the harness put it there.
import shlex
import ./interpreters { family, options_given, options_in, value_of }
import ./samples { Module, Sample }
import ./sightings { Transition }
import ./variables { variable }

// What's remembered of the code that the harness may have a process load.
pub type HarnessCode {
  // Those in its variables that the harness may have put there. They wait for their interpreter.
  modules: Set<Module>,
  // It's the software, and it or an ancestor in the software has loaded some of that code.
  pub readonly is_loaded: Bool = false,
}

// Takes the modules in the variables that the command was started with.
pub fn HarnessCode.new(modules: Set<Module>) -> HarnessCode { HarnessCode { modules } }

// `has_harness` is false in a command of its own that hasn't run a stand-in.
pub fn HarnessCode.next(
  self,
  transition: Transition,
  has_harness: Bool,
  sample: Sample,
) -> HarnessCode {
  // A module or a preload that appears after the software was first seen is the software's own.
  may_be_set_by_harness = has_harness and transition.before is not :software
  modules = match sample.modules {
    none => @modules
    some(shown) => if may_be_set_by_harness { shown } else { shown.intersection(@modules) }
  }

  if transition.now is not :software { return HarnessCode { modules } }
  is_first_seen = transition.before is not :software or transition.is_direct_start
  came_loaded = if is_first_seen { sample.has_preload } else { @is_loaded }
  HarnessCode { is_loaded: came_loaded or loads_any(modules, sample), modules }
}

fn loads_any(modules: Set<Module>, sample: Sample) -> Bool {
  modules.any(each => variable_reader(sample.program?.path, sample.arguments) == each.interpreter)
}

pub fn preloads_library(environment: Str) -> Bool {
  ["LD_PRELOAD", "LD_AUDIT"].any(
    key => variable(environment, key) is some(value) and not value.is_blank()
  )
}

// These load a module before the script.
table loads_module(interpreter: Str, option: Str) -> Bool {
  "perl"           | "-d" or "-m" or "-M"                  => true
  "ruby" or "node" | "-r" or "--import" or "--require"     => true
  "node"           | "--experimental-loader" or "--loader" => true
  _                | _                                     => false
}

pub fn preloads_module(arguments: [Text]) -> Bool {
  interpreter = family(arguments) else return false
  options_given(arguments).any(option => loads_module(interpreter, option))
}

const option_variables: List<(Text, Text)> = [
  ("perl", "PERL5OPT"),
  ("ruby", "RUBYOPT"),
  ("node", "NODE_OPTIONS"),
]

pub fn modules_in(environment: Str) -> Set<Module> {
  var found = Set<Module>()
  for (interpreter, key) in option_variables {
    text = variable(environment, key) else continue
    names = module_names(interpreter, option_words(interpreter, text))
    found.extend(names.map(name => Module { interpreter, name }))
  }

  found
}

// Perl pads a title with spaces, up to the end of the environment.
pub fn modules_unless_overwritten(environment: Str) -> Set<Module>? {
  if environment.split(0).any(entry => entry.starts_with(" ")) { return none }
  modules_in(environment)
}

// Node allows quotes. Perl needs no dashes, and Ruby doesn't need the first.
fn option_words(interpreter: Str, text: Str) -> List<Text> {
  if interpreter == "node" and shlex.split(text) is some(words) { return words }
  if interpreter == "perl" and text.trim_start().starts_with("-T") { return [] }
  var words = text.words().map(word => "{word}")
  for at, edit word in words {
    if not word.starts_with("-") and (at == 0 or interpreter == "perl") { word.insert(0, "-") }
  }

  words
}

// An unknown option is passed over, since it can't change which script runs.
fn module_names(interpreter: Str, words: [Text]) -> List<Text> {
  var names = List<Text>()
  for at, word in words {
    if not word.starts_with("-") { continue }
    for (option, has_more) in options_in(word) {
      value = value_of(interpreter, option)
      if loads_module(interpreter, option) {
        rest = word.cut_text(option[1..]).1?.trim_prefix("=")
        name: Text? = if has_more or value == :attached { rest } else { words.get(at + 1) }
        if name is some(given) { names.push(given) }
      }

      // Perl reads just one option from each word.
      if interpreter == "perl" or value is some(:attached | :either) { break }
    }
  }

  names
}

// Returns the interpreter whose variable a process heeds. Perl doesn't in taint mode.
fn variable_reader(program: Text?, arguments: [Text]) -> Text? {
  interpreter = try (family(arguments) else family([try program]))
  is_tainted =
    interpreter == "perl" and options_given(arguments).any(option => option is "-t" | "-T")
  if is_tainted { none } else { interpreter }
}
