// Finds the packages that come with the declared and the essential ones.
import system
import ./needs { Needs }
import ./packages { Dependency }

pub data Chain {
  packages: List<Text>,
  is_declared: Bool,  // Otherwise its start is only essential.
}

pub spec fn is_named_alone(dependencies: [Dependency], name: Text) -> Bool {
  any dependency in dependencies { dependency.names == [name] }
}

// `used` has the owners of the files that the software surely used.
pub spec fn is_declared_start(needs: Needs, used: [Text], name: Text) -> Bool {
  is_named_alone(needs.declared, name) or (needs.counts_as_declared(name) and used.has(name))
}

pub spec fn is_essential(needs: Needs, name: Text) -> Bool {
  needs.installed.get(name) is some(package) and package.is_essential
}

pub spec fn is_start(needs: Needs, used: [Text], name: Text) -> Bool {
  not needs.software.has(name)
    and (is_declared_start(needs, used, name) or is_essential(needs, name))
}

pub spec fn is_link(needs: Needs, from: Text, to: Text) -> Bool {
  needs.installed.get(from) is some(package)
    and is_named_alone(package.depends, to)
    and needs.installed.has(to)
    and not needs.software.has(to)
}

pub spec fn is_chain_to(needs: Needs, used: [Text], chain: [Text], name: Text) -> Bool {
  chain.size > 0
    and is_start(needs, used, chain[0])
    and (every at in 1..chain.size { is_link(needs, chain[at - 1], chain[at]) })
    and chain[chain.size - 1] == name
}

pub spec fn has_chain(needs: Needs, used: [Text], name: Text) -> Bool {
  any chain: [Text] { is_chain_to(needs, used, chain, name) }
}

fn named_alone(dependencies: [Dependency]) -> List<Text> {
  claim every name: Text { result.has(name) == is_named_alone(dependencies, name) }

  dependencies.filter_map(dependency => if dependency.names is [name] { name } else { none })
}

// Leaves out the software's own packages, whose installed dependencies may be out of date, and puts
// the rest in byte order.
fn candidates(needs: Needs, take names: List<Text>) -> List<Text> {
  claim every name: Text {
    result.has(name) == (names.has(name) and not needs.software.has(name))
  }

  names.filter(name => not needs.software.has(name)).sorted_by(name => system.raw_name_bytes(name))
}

fn declared_starts(needs: Needs, used: [Text]) -> List<Text> {
  claim every name: Text {
    result.has(name) == (is_declared_start(needs, used, name) and not needs.software.has(name))
  }

  counted = needs.counted_as_declared()
  candidates(needs, named_alone(needs.declared) + used.filter(name => counted.has(name)))
}

fn essential_starts(needs: Needs) -> List<Text> {
  claim every name: Text {
    result.has(name) == (is_essential(needs, name) and not needs.software.has(name))
  }

  candidates(needs, needs.installed.keys().filter(name => needs.installed[name].is_essential))
}

fn links_from(needs: Needs, from: Text) -> List<Text> {
  claim every name: Text { result.has(name) == is_link(needs, from, name) }

  package = needs.installed.get(from) else return []
  candidates(needs, named_alone(package.depends).filter(name => needs.installed.has(name)))
}

// How a package's best chain gets to it.
type Step = declared | essential | after(Text)

// The steps are in the order of their chains, from the best to the worst.
pub type Chains { steps: Map<Text, Step> = Map() }

fn Chains.offer(edit self, names: [Text], step: Step) {
  for name in names {
    if not @steps.has(name) { @steps[name] = step }
  }
}

// Searches breadth first. The starts and each package's links are taken in the order of preference,
// so the first chain to reach a package is its best.
pub fn find(needs: Needs, used: [Text]) -> Chains {
  var chains = Chains {}, next = 0
  chains.offer(declared_starts(needs, used), :declared)
  chains.offer(essential_starts(needs), :essential)
  while next < chains.steps.size {
    from = chains.steps.key_at(next)
    chains.offer(links_from(needs, from), :after(from))
    next += 1
  }

  chains
}

pub fn Chains.reached(self) -> Set<Text> { Set.of(@steps.keys()) }

// Returns the best chain to a package that was reached.
pub fn Chains.to(self, name: Text) -> Chain {
  var backward: List<Text> = [name], first = name
  while @steps[first] is :after(previous) {
    backward.push(previous)
    first = previous
  }

  Chain { packages: backward.reversed(), is_declared: @steps[first] is :declared }
}
