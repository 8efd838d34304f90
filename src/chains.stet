// Finds the packages that come with the declared and the essential ones.
import system
import ./needs { Needs }
import ./packages { Dependency }

pub data Chain {
  packages: List<Text>,
  is_declared: Bool,  // Otherwise its start is only essential.
}

pub spec fn is_named_alone(dependencies: [Dependency], name: Text) -> Bool {
  any dependency in dependencies { dependency.names == [name] }
}

// `used` has the owners of the files that the software surely used.
pub spec fn is_declared_start(needs: Needs, used: [Text], name: Text) -> Bool {
  is_named_alone(needs.declared, name) or (needs.counts_as_declared(name) and used.has(name))
}

pub spec fn is_essential(needs: Needs, name: Text) -> Bool {
  needs.installed.get(name) is some(package) and package.is_essential
}

pub spec fn is_start(needs: Needs, used: [Text], name: Text) -> Bool {
  not needs.software.has(name)
    and (is_declared_start(needs, used, name) or is_essential(needs, name))
}

pub spec fn is_link(needs: Needs, from: Text, to: Text) -> Bool {
  needs.installed.get(from) is some(package)
    and is_named_alone(package.depends, to)
    and needs.installed.has(to)
    and not needs.software.has(to)
}

pub spec fn is_chain_to(needs: Needs, used: [Text], chain: [Text], name: Text) -> Bool {
  chain.size > 0
    and is_start(needs, used, chain[0])
    and (every at in 1..chain.size { is_link(needs, chain[at - 1], chain[at]) })
    and chain[chain.size - 1] == name
}

// Unlike a List, this may be of any length.
pub spec data Route { packages: List<Text> }

pub spec fn has_chain(needs: Needs, used: [Text], name: Text) -> Bool {
  opaque
  any route: Route { is_chain_to(needs, used, route.packages, name) }
}

fn named_alone(dependencies: [Dependency]) -> List<Text> {
  claim every name: Text { result.has(name) == is_named_alone(dependencies, name) }

  dependencies.filter_map(dependency => if dependency.names is [name] { name } else { none })
}

// Leaves out the software's own packages, whose installed dependencies may be out of date, and puts
// the rest in byte order.
fn candidates(needs: Needs, take names: List<Text>) -> List<Text> {
  claim every name: Text {
    result.has(name) == (names.has(name) and not needs.software.has(name))
  }

  names.filter(name => not needs.software.has(name)).sorted_by(name => system.raw_name_bytes(name))
}

fn declared_starts(needs: Needs, used: [Text]) -> List<Text> {
  claim every name: Text {
    result.has(name) == (is_declared_start(needs, used, name) and not needs.software.has(name))
  }

  counted = needs.counted_as_declared()
  candidates(needs, named_alone(needs.declared) + used.filter(name => counted.has(name)))
}

fn essential_starts(needs: Needs) -> List<Text> {
  claim every name: Text {
    result.has(name) == (is_essential(needs, name) and not needs.software.has(name))
  }

  candidates(needs, needs.installed.keys().filter(name => needs.installed[name].is_essential))
}

fn links_from(needs: Needs, from: Text) -> List<Text> {
  claim every name: Text { result.has(name) == is_link(needs, from, name) }

  package = needs.installed.get(from) else return []
  candidates(needs, named_alone(package.depends).filter(name => needs.installed.has(name)))
}

// How a package's best chain gets to it.
type Step = declared | essential | after(Text)

// The steps are in the order of their chains, from the best to the worst.
pub type Chains { steps: Map<Text, Step> = Map() }
  claim every _, step in @steps {
    if step is :after(previous) { @steps.has(previous) }
  }

pub spec fn Chains.has(self, name: Text) -> Bool { @steps.has(name) }

// The chain is what the steps give for this package.
pub spec fn Chains.gives(self, chain: Chain, name: Text) -> Bool {
  chain.packages.size > 0
    and @steps.get(chain.packages[0]) == (if chain.is_declared { :declared } else { :essential })
    and (every at in 1..chain.packages.size {
      @steps.get(chain.packages[at]) is some(:after(from)) and from == chain.packages[at - 1]
    })
    and chain.packages[chain.packages.size - 1] == name
}

spec fn is_true_step(needs: Needs, used: [Text], step: Step, name: Text) -> Bool {
  match step {
    :declared => is_start(needs, used, name) and is_declared_start(needs, used, name)
    :essential => is_start(needs, used, name) and not is_declared_start(needs, used, name)
    :after(from) => is_link(needs, from, name)
  }
}

fn Chains.offer(edit self, names: [Text], step: Step) {
  proved require if step is :after(previous) { @steps.has(previous) }
  claim every name: Text {
    @steps.has(name) == ((old @steps).has(name) or names.has(name))
  }

  claim every name, given in @steps { given == ((old @steps).get(name) else step) }
  claim @steps.size >= old @steps.size
  claim every at in 0..old @steps.size { @steps.key_at(at) == (old @steps).key_at(at) }

  for name in names {
    if not @steps.has(name) { @steps[name] = step }
  }
}

proof fn shows_a_chain(needs: Needs, used: [Text], route: Route, name: Text) {
  require is_chain_to(needs, used, route.packages, name)
  claim has_chain(needs, used, name)
}

proof fn starts_a_chain(needs: Needs, used: [Text], name: Text) {
  require is_start(needs, used, name)
  claim has_chain(needs, used, name)

  shows_a_chain(needs, used, Route { packages: [name] }, name)
}

proof fn extends_a_chain(needs: Needs, used: [Text], from: Text, to: Text) {
  require has_chain(needs, used, from), is_link(needs, from, to)
  claim has_chain(needs, used, to)

  prove every route: Route {
    if is_chain_to(needs, used, route.packages, from) { has_chain(needs, used, to) }
  } by {
    shows_a_chain(needs, used, Route { packages: route.packages + [to] }, to)
  }
}

// Every start and every link from a package that was reached has been taken.
spec fn Chains.is_closed(self, needs: Needs, used: [Text]) -> Bool {
  (every name: Text {
    if is_start(needs, used, name) { @has(name) }
  })
    and every from: Text, to: Text {
      if @has(from) and is_link(needs, from, to) { @has(to) }
    }
}

proof fn misses_no_chain(found: Chains, needs: Needs, used: [Text], chain: [Text], name: Text) {
  require found.is_closed(needs, used), is_chain_to(needs, used, chain, name)
  claim found.has(name)
  decreases chain.size

  if chain.size > 1 {
    misses_no_chain(found, needs, used, chain[..chain.size - 1], chain[chain.size - 2])
  }
}

// Searches breadth first. The starts and each package's links are taken in the order of preference,
// so the first chain to reach a package is its best.
pub fn find(needs: Needs, used: [Text]) -> Chains {
  claim every name: Text { result.has(name) == has_chain(needs, used, name) }
  claim every chain: Chain, name: Text {
    if result.gives(chain, name) {
      is_chain_to(needs, used, chain.packages, name)
        and chain.is_declared == is_declared_start(needs, used, chain.packages[0])
    }
  }

  var chains = Chains {}, next = 0
  chains.offer(declared_starts(needs, used), :declared)
  chains.offer(essential_starts(needs), :essential)
  prove every name, _ in chains.steps { has_chain(needs, used, name) } by {
    starts_a_chain(needs, used, name)
  }

  while next < chains.steps.size {
    invariant every name, step in chains.steps { is_true_step(needs, used, step, name) }
    invariant every name, _ in chains.steps { has_chain(needs, used, name) }
    invariant every name: Text {
      if is_start(needs, used, name) { chains.has(name) }
    }

    invariant every at in 0..next {
      every to: Text {
        if is_link(needs, chains.steps.key_at(at), to) { chains.has(to) }
      }
    }

    from = chains.steps.key_at(next)
    prove every to: Text {
      if is_link(needs, from, to) { has_chain(needs, used, to) }
    } by {
      extends_a_chain(needs, used, from, to)
    }

    chains.offer(links_from(needs, from), :after(from))
    next += 1
  }

  prove chains.is_closed(needs, used)
  prove every route: Route, name: Text {
    if is_chain_to(needs, used, route.packages, name) { chains.has(name) }
  } by {
    misses_no_chain(chains, needs, used, route.packages, name)
  }

  chains
}

pub fn Chains.reached(self) -> Set<Text> {
  claim every name: Text { result.has(name) == @has(name) }

  Set.of(@steps.keys())
}

// Returns the best chain to a package that was reached.
pub fn Chains.to(self, name: Text) -> Chain {
  proved require @has(name)
  claim @gives(result, name)

  var backward: List<Text> = [name], first = name
  while @steps[first] is :after(previous) {
    invariant @steps.has(first)
    invariant backward.size > 0 and backward[0] == name and backward[backward.size - 1] == first
    invariant every at in 1..backward.size {
      @steps.get(backward[at - 1]) is some(:after(from)) and from == backward[at]
    }

    backward.push(previous)
    first = previous
  }

  Chain { packages: backward.reversed(), is_declared: @steps[first] is :declared }
}
