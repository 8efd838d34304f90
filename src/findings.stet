// Compares what was seen with what was declared.
import ./chains { Chain, Chains }
import ./needs { Needs }
import ./sightings { Sighting }

// A sighting, with the packages that own its file.
pub data Evidence { sighting: Sighting, owners: List<Text> }

pub data Finding { package: Text, witnesses: List<Evidence> }

pub data Implied { finding: Finding, chain: Chain }

pub data Findings {
  undeclared: List<Finding>,
  unsure: List<Finding>,    // Undeclared too, but perhaps only the harness used them.
  unowned: List<Evidence>,  // The software used these files, which are in no package.
  implied: List<Implied>,
  observed: List<Text>,
  perhaps_used: List<Finding>,  // Declared, and no use was surely the software's.
  not_observed: List<Text>,
  harness_only: List<Text>,
}

// The software can't fail to declare itself. A file with several owners is there as long as any one
// of them is.
fn Evidence.is_covered(self, covering: Set<Text>) -> Bool {
  @sighting.is_own_file or @owners.any(owner => covering.has(owner))
}

// The file is outside the software, and none of these packages owns it.
spec fn is_uncovered(seen: Evidence, covering: Set<Text>) -> Bool {
  not seen.sighting.is_own_file and every owner in seen.owners { not covering.has(owner) }
}

// The file is outside the software, and no owner of it counts as declared.
spec fn lacks_declared_owner(seen: Evidence, needs: Needs) -> Bool {
  not seen.sighting.is_own_file
    and every owner in seen.owners { not needs.counts_as_declared(owner) }
}

spec fn surely_used(evidence: [Evidence]) -> [Text] {
  claim every name in result {
    any seen in evidence { seen.sighting.user is :software and seen.owners.has(name) }
  }

  evidence.filter(each => each.sighting.user is :software).flat_map(each => each.owners)
}

// Nor is any owner of it implied.
pub spec fn is_undeclared(seen: Evidence, needs: Needs, evidence: [Evidence]) -> Bool {
  lacks_declared_owner(seen, needs)
    and every owner in seen.owners { not chains.has_chain(needs, surely_used(evidence), owner) }
}

// A use of a provider is also a use of the declared name.
spec fn is_use_of(seen: Evidence, name: Text, needs: Needs) -> Bool {
  opaque
  seen.owners.has(name)
    or (needs.declares(name) and any owner in seen.owners { needs.provides(owner, name) })
}

// Gives each owner of these files its witnesses, in the order that they were seen.
fn by_package(evidence: [Evidence]) -> List<Finding> {
  claim every finding in result {
    not finding.witnesses.is_empty() and every witness in finding.witnesses {
      evidence.has(witness) and witness.owners.has(finding.package)
    }
  }

  claim every seen in evidence {
    every owner in seen.owners {
      any finding in result { finding.package == owner }
    }
  }

  names = owners_in(evidence)
  found = names.map(package => Finding {
    package,
    witnesses: evidence.filter(each => each.owners.has(package)),
  })

  prove every seen in evidence {
    every owner in seen.owners { names.has(owner) }
  }

  found
}

fn sorted_names(names: Set<Text>) -> List<Text> {
  claim every name: Text { result.has(name) == names.has(name) }

  names.keys().sorted()
}

// Returns each owner once, sorted.
fn owners_in(evidence: [Evidence]) -> List<Text> {
  claim every name: Text {
    result.has(name) == any seen in evidence { seen.owners.has(name) }
  }

  var names = Set<Text>()
  for each in evidence { names.extend(each.owners) }
  sorted_names(names)
}

// Returns the owners of these files, and the declared names that they provide.
fn names_used(needs: Needs, evidence: [Evidence]) -> Set<Text> {
  claim every name: Text {
    result.has(name) == any seen in evidence { is_use_of(seen, name, needs) }
  }

  declared = needs.names()
  owners = owners_in(evidence)
  var names = Set.of(owners)
  for at, owner in owners {
    invariant every name: Text {
      names.has(name)
        == (owners.has(name)
          or (needs.declares(name) and any done in owners[..at] { needs.provides(done, name) }))
    }

    names.extend(needs.provided_by(owner).filter(name => declared.has(name)))
  }

  names
}

// Gives each of these declared names its witnesses.
fn by_name(needs: Needs, names: [Text], evidence: [Evidence]) -> List<Finding> {
  proved require every name in names {
    needs.declares(name) and any seen in evidence { is_use_of(seen, name, needs) }
  }

  claim every name: Text {
    (any finding in result { finding.package == name }) == names.has(name)
  }

  claim every finding in result {
    not finding.witnesses.is_empty() and every witness in finding.witnesses {
      evidence.has(witness) and is_use_of(witness, finding.package, needs)
    }
  }

  names.map(package => Finding {
    package,
    witnesses: evidence.filter(each => each.uses_declared(package, needs)),
  })
}

fn Evidence.uses_declared(self, name: Text, needs: Needs) -> Bool {
  claim if needs.declares(name) { result == is_use_of(self, name, needs) }

  @owners.has(name) or @owners.any(owner => needs.provided_by(owner).has(name))
}

fn uncovered_packages(covering: Set<Text>, evidence: [Evidence]) -> List<Finding> {
  claim every finding in result {
    not covering.has(finding.package) and not finding.witnesses.is_empty()
  }

  claim every finding in result {
    every witness in finding.witnesses {
      evidence.has(witness)
        and is_uncovered(witness, covering)
        and witness.owners.has(finding.package)
    }
  }

  claim every seen in evidence {
    if is_uncovered(seen, covering) {
      every owner in seen.owners {
        any finding in result { finding.package == owner }
      }
    }
  }

  by_package(evidence.filter(each => not each.is_covered(covering)))
}

// Gives each implied owner of these files its chain and its witnesses, unless the file is covered
// without it.
fn implied_packages(needs: Needs, found: Chains, evidence: [Evidence]) -> List<Implied> {
  claim every each in result {
    found.gives(each.chain, each.finding.package)
      and not needs.counts_as_declared(each.finding.package)
      and not each.finding.witnesses.is_empty()
  }

  claim every each in result {
    every witness in each.finding.witnesses {
      evidence.has(witness)
        and lacks_declared_owner(witness, needs)
        and witness.owners.has(each.finding.package)
    }
  }

  claim every seen in evidence {
    every owner in seen.owners {
      if lacks_declared_owner(seen, needs) and found.has(owner) {
        any each in result { each.finding.package == owner }
      }
    }
  }

  declared = needs.counted_as_declared()
  reached = found.reached()
  prove every seen: Evidence {
    is_uncovered(seen, declared) == lacks_declared_owner(seen, needs)
  }

  excused = evidence.filter(each => each.owners.any(owner => reached.has(owner)))
  uncovered_packages(declared, excused)
    .filter(finding => reached.has(finding.package))
    .map(finding => Implied { chain: found.to(finding.package), finding })
}

pub fn compare(needs: Needs, evidence: [Evidence]) -> Findings {
  // Every undeclared package has a witness.
  claim every finding in result.undeclared { not finding.witnesses.is_empty() }

  // Each witness is a real sighting of the software, and not of the harness, using a file of that
  // package. No declared package is accused.
  claim every finding in result.undeclared {
    not needs.counts_as_declared(finding.package) and every witness in finding.witnesses {
      evidence.has(witness)
        and witness.sighting.user is :software
        and is_undeclared(witness, needs, evidence)
        and witness.owners.has(finding.package)
    }
  }

  // If the software used a file with no declared or implied owner, each of its owners is reported.
  claim every seen in evidence {
    if seen.sighting.user is :software and is_undeclared(seen, needs, evidence) {
      every owner in seen.owners {
        any finding in result.undeclared { finding.package == owner }
      }
    }
  }

  // If it may have used one, each of its owners is at least unsure.
  claim every seen in evidence {
    if seen.sighting.user is :unsure(_) and is_undeclared(seen, needs, evidence) {
      every owner in seen.owners {
        (any finding in result.undeclared { finding.package == owner })
          or (any finding in result.unsure { finding.package == owner })
      }
    }
  }

  // Nothing else is unsure: no package that's declared or already accused, and none without a real
  // sighting that's in doubt.
  claim every finding in result.unsure {
    not needs.counts_as_declared(finding.package)
      and not finding.witnesses.is_empty()
      and every accused in result.undeclared { accused.package != finding.package }
  }

  claim every finding in result.unsure {
    every witness in finding.witnesses {
      evidence.has(witness)
        and witness.sighting.user is :unsure(_)
        and is_undeclared(witness, needs, evidence)
        and witness.owners.has(finding.package)
    }
  }

  // Each implied package has a true chain, and real sightings that may be the software's.
  claim every each in result.implied {
    chains.is_chain_to(needs, surely_used(evidence), each.chain.packages, each.finding.package)
      and not needs.counts_as_declared(each.finding.package)
      and not each.finding.witnesses.is_empty()
  }

  claim every each in result.implied {
    every witness in each.finding.witnesses {
      evidence.has(witness)
        and witness.sighting.user is not :harness
        and lacks_declared_owner(witness, needs)
        and witness.owners.has(each.finding.package)
    }
  }

  // What only the harness used, or may have used, never excuses another package.
  claim every each in result.implied {
    each.chain.packages.first() is some(start)
      and (chains.is_named_alone(needs.declared, start)
        or chains.is_essential(needs, start)
        or any seen in evidence { seen.sighting.user is :software and seen.owners.has(start) })
  }

  // Nothing is excused in silence.
  claim every seen in evidence {
    if seen.sighting.user is not :harness and lacks_declared_owner(seen, needs) {
      every owner in seen.owners {
        if chains.has_chain(needs, surely_used(evidence), owner) {
          any each in result.implied { each.finding.package == owner }
        }
      }
    }
  }

  // A file is listed as in no package just if the software surely used it, and it isn't its own.
  claim every seen: Evidence {
    result.unowned.has(seen)
      == (evidence.has(seen)
        and seen.sighting.user is :software
        and seen.owners.is_empty()
        and not seen.sighting.is_own_file)
  }

  // A package is seen only in the harness just if a file of it outside the software was seen, and
  // every use of the package was surely the harness's.
  claim every name: Text {
    result.harness_only.has(name)
      == ((any seen in evidence { seen.owners.has(name) and not seen.sighting.is_own_file })
        and every seen in evidence {
          if is_use_of(seen, name, needs) { seen.sighting.user is :harness }
        })
  }

  // A package is called not observed just if it's declared, and any use was surely the harness's.
  claim every name: Text {
    result.not_observed.has(name)
      == (needs.declares(name) and every seen in evidence {
        if is_use_of(seen, name, needs) { seen.sighting.user is :harness }
      })
  }

  // It's called observed just if some use was surely the software's.
  claim every name: Text {
    result.observed.has(name)
      == (needs.declares(name) and any seen in evidence {
        seen.sighting.user is :software and is_use_of(seen, name, needs)
      })
  }

  // The other declared packages are perhaps used, so each is in exactly one of the three lists.
  claim every name: Text {
    (any finding in result.perhaps_used { finding.package == name })
      == (needs.declares(name)
        and not result.observed.has(name)
        and not result.not_observed.has(name))
  }

  claim every finding in result.perhaps_used {
    not finding.witnesses.is_empty() and every witness in finding.witnesses {
      evidence.has(witness)
        and witness.sighting.user is :unsure(_)
        and is_use_of(witness, finding.package, needs)
    }
  }

  by_software = evidence.filter(each => each.sighting.user is :software)
  in_doubt = evidence.filter(each => each.sighting.user is :unsure(_))
  found = chains.find(needs, by_software.flat_map(each => each.owners))
  covering = found.reached().union(needs.counted_as_declared())
  prove every name: Text {
    covering.has(name)
      == (needs.counts_as_declared(name) or chains.has_chain(needs, surely_used(evidence), name))
  }

  prove every seen: Evidence {
    is_uncovered(seen, covering) == is_undeclared(seen, needs, evidence)
  }

  undeclared = uncovered_packages(covering, by_software)
  doubted = uncovered_packages(covering, in_doubt)
  used = names_used(needs, by_software)
  perhaps_used = names_used(needs, in_doubt)
  prove every name: Text {
    used.has(name) == any seen in evidence {
      seen.sighting.user is :software and is_use_of(seen, name, needs)
    }
  }

  prove every name: Text {
    perhaps_used.has(name) == any seen in evidence {
      seen.sighting.user is :unsure(_) and is_use_of(seen, name, needs)
    }
  }

  names = sorted_names(needs.names())
  Findings {
    unsure: doubted.filter(
      finding => not undeclared.any(other => other.package == finding.package)
    ),
    undeclared,
    unowned: by_software.filter(each => each.owners.is_empty() and not each.sighting.is_own_file),
    implied: implied_packages(needs, found, by_software + in_doubt),
    observed: names.filter(name => used.has(name)),
    perhaps_used: by_name(
      needs,
      names.filter(name => perhaps_used.has(name) and not used.has(name)),
      in_doubt,
    ),
    not_observed: names.filter(name => not used.has(name) and not perhaps_used.has(name)),
    harness_only: owners_in(evidence.filter(each => not each.sighting.is_own_file))
      .filter(name => not used.has(name) and not perhaps_used.has(name)),
  }
}
