// Compares what was seen with what was declared.
import ./sightings { Sighting }

// A sighting, with the packages that own its file.
pub data Evidence { sighting: Sighting, owners: List<Text> }

pub data Finding { package: Text, witnesses: List<Evidence> }

pub data Findings {
  undeclared: List<Finding>,
  unsure: List<Finding>,    // Undeclared too, but perhaps only the harness used them.
  unowned: List<Evidence>,  // The software used these files, which are in no package.
  observed: List<Text>,
  not_observed: List<Text>,
  harness_only: List<Text>,
}

// A file with several owners is there as long as any one of them is.
fn Evidence.is_covered(self, declared: Set<Text>) -> Bool {
  @owners.any(owner => declared.has(owner))
}

// Gives each owner of these files its witnesses, in the order that they were seen.
fn by_package(evidence: [Evidence]) -> List<Finding> {
  owners_in(evidence).map(package => Finding {
    package,
    witnesses: evidence.filter(each => each.owners.has(package)),
  })
}

// Returns each owner once, sorted.
fn owners_in(evidence: [Evidence]) -> List<Text> {
  var names = Set<Text>()
  for each in evidence { names.extend(each.owners) }
  names.keys().sorted()
}

pub fn compare(declared: Set<Text>, evidence: [Evidence]) -> Findings {
  by_software = evidence.filter(each => each.sighting.user is :software)
  in_doubt = evidence.filter(each => each.sighting.user is :unsure(_))
  undeclared = by_package(by_software.filter(each => not each.is_covered(declared)))
  doubted = by_package(in_doubt.filter(each => not each.is_covered(declared)))
  used = owners_in(by_software)
  perhaps_used = owners_in(in_doubt)
  names = declared.keys().sorted()
  Findings {
    unsure: doubted.filter(
      finding => not undeclared.any(other => other.package == finding.package)
    ),
    undeclared,
    unowned: by_software.filter(each => each.owners.is_empty()),
    observed: names.filter(name => used.has(name)),
    not_observed: names.filter(name => not used.has(name)),
    harness_only: owners_in(evidence)
      .filter(name => not used.has(name) and not perhaps_used.has(name)),
  }
}
