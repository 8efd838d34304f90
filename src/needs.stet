// What the maintainer has declared, and which packages count as declared.
import ./database { Database }
import ./packages { Dependency }

pub data Needs {
  declared: List<Dependency>,
  installed: Database = Database(),
  software: List<Text> = [],  // The packages that --package names.
}

// The name is in the declared list, perhaps as a side of a choice.
pub spec fn Needs.declares(self, name: Text) -> Bool {
  any dependency in @declared { dependency.names.has(name) }
}

pub spec fn Needs.provides(self, package: Text, name: Text) -> Bool {
  @installed.get(package) is some(found) and found.provides.has(name)
}

pub spec fn Needs.is_provider(self, package: Text) -> Bool {
  @installed.get(package) is some(found) and any name in found.provides { @declares(name) }
}

pub spec fn Needs.counts_as_declared(self, package: Text) -> Bool {
  opaque
  @declares(package) or @is_provider(package)
}

pub fn Needs.names(self) -> Set<Text> {
  claim every name: Text { result.has(name) == @declares(name) }

  packages.names_in(@declared)
}

// Returns the packages that provide a declared name.
fn Needs.providers(self) -> Set<Text> {
  claim every package: Text { result.has(package) == @is_provider(package) }

  declared = @names()
  var providers = Set<Text>()
  for name, package in @installed {
    if package.provides.any(provided => declared.has(provided)) { providers.add(name) }
  }

  providers
}

pub fn Needs.counted_as_declared(self) -> Set<Text> {
  claim every package: Text { result.has(package) == @counts_as_declared(package) }

  @names().union(@providers())
}

pub fn Needs.provided_by(self, package: Text) -> [Text] {
  claim every name: Text { result.has(name) == @provides(package, name) }

  if @installed.get(package) is some(found) { found.provides } else { [] }
}
