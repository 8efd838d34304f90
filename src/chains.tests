import random
import ./database
import ./helpers { declaring }

fn status_of(stanzas: [Text]) -> Text { stanzas.map(stanza => "Package: {stanza}\n\n").join("") }

test "a tie goes by the whole chain, and not by its last link" {
  status = status_of(["a\nDepends: y", "b\nDepends: x", "x\nDepends: z", "y\nDepends: z", "z"])
  expect find(declaring(["b", "a"], status), []).to("z").packages == ["a", "y", "z"]
}

test "a tie goes by the names' bytes, even if they aren't UTF-8" {
  odd = system.decode_file_name([0x80])
  stanzas: List<Text> = ["é\nDepends: z", "{odd}\nDepends: z", "z"]
  installed = database.parse(system.raw_name_bytes(status_of(stanzas)))
  declared = ["é", odd].map(name => Dependency { names: [name] })
  expect find(Needs { declared, installed }, []).to("z").packages == [odd, "z"]
}

// A slow model of README.md's rules for chains. It lists every chain, and then picks the best.
type Name = a | b | c | d | e | f

data Entry { first: Name, other: Name? }

data Stanza { name: Name, is_essential: Bool, depends: List<Entry>, provides: Name? }

data World { declared: List<Entry>, stanzas: List<Stanza>, used: List<Name>, software: Name? }

fn spelled(entries: [Entry]) -> Text {
  entries
    .map(entry => if entry.other is some(other) {
      "{entry.first.name} | {other.name}"
    } else {
      "{entry.first.name}"
    })
    .join(", ")
}

fn World.needs(self) -> Needs {
  texts = @stanzas.map(stanza => {
    essential = if stanza.is_essential { "yes" } else { "no" }
    "{stanza.name.name}\nEssential: {essential}\nDepends: {spelled(stanza.depends)}\n"
      + "Provides: {stanza.provides?.name else ""}"
  })

  software: List<Text> = if @software is some(own) { ["{own.name}"] } else { [] }
  declaring([spelled(@declared)], status_of(texts), software)
}

fn World.lists(self, name: Name?) -> Bool {
  name is not none and @declared.any(entry => entry.first == name or entry.other == name)
}

fn World.starts_declared(self, name: Name) -> Bool {
  is_provider = @stanzas.any(stanza => stanza.name == name and @lists(stanza.provides))
  @declared.has(Entry { first: name, other: none })
    or (@used.has(name) and (@lists(name) or is_provider))
}

fn World.chains_after(self, chain: [Name]) -> List<List<Name>> {
  var found = List<List<Name>>()
  for name in Name.all {
    follows = if chain.last() is some(last) {
      link = Entry { first: name, other: none }
      @stanzas.any(stanza => stanza.name == last and stanza.depends.has(link))
        and @stanzas.any(stanza => stanza.name == name)
    } else {
      @starts_declared(name) or @stanzas.any(stanza => stanza.name == name and stanza.is_essential)
    }

    if follows and not chain.has(name) and @software != name {
      found.push(chain + [name])
      found.append(@chains_after(chain + [name]))
    }
  }

  found
}

fn World.expect_the_best_chains(self) {
  found = find(@needs(), @used.map(name => "{name.name}"))
  every_chain = @chains_after([])
  for name in Name.all {
    ranked = every_chain
      .filter(chain => chain.last() == name)
      .map(chain => (chain.size, not @starts_declared(chain[0]), chain.map(link => "{link.name}")))
    expect found.reached().has(name.name) == not ranked.is_empty()
    if ranked.min() is some((_, is_only_essential, names)) {
      expect found.to(name.name) == Chain { packages: names, is_declared: not is_only_essential }
    }
  }
}

test "the search agrees with the model" (world: World) { world.expect_the_best_chains() }

// Drawn worlds are mostly starts, so these have few starts and many links.
test "the search agrees with the model on long chains and ties" (seed: u16) {
  var rng = random.new(seed), stanzas = List<Stanza>()
  for name in Name.all.reversed() {
    depends = List.filled_by(2, _ => Entry { first: Name.all[rng.below(6)], other: none })
    stanzas.push(Stanza { name, is_essential: rng.below(8) == 0, depends, provides: none })
  }

  declared = List.filled_by(rng.below(3), _ => Entry { first: Name.all[rng.below(6)], other: none })
  World { declared, stanzas, used: [], software: none }.expect_the_best_chains()
}
