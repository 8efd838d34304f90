// Gathers what a command's tries showed, with the owners that they found.
import io
import ./files
import ./findings { Evidence }
import ./owners { Owners }
import ./sightings { Sighting }
import ./tries { Try }

// A file that's only out of reach may still be there.
fn is_gone(path: Str) -> Bool {
  id = files.identify(path) catch io.Error { reason: :denied, .. } { return false }
  id is none
}

pub spec fn keeps_packaged(evidence: [Evidence], seen: [Sighting], owners: Owners) -> Bool {
  every sighting in seen {
    owners.of(sighting).is_empty() or any kept in evidence { kept.sighting == sighting }
  }
}

// Gives each sighting its owners. A file in no package that's gone by the end of its command was
// only temporary, and is left out.
fn lasting_evidence(owners: Owners, seen: [Sighting]) -> List<Evidence> {
  claim if succeeds { keeps_packaged(result, seen, owners) }
  claim if succeeds {
    every kept in result {
      seen.has(kept.sighting) and kept.owners == owners.of(kept.sighting)
    }
  }

  // Nothing is left out without a look at the disk.
  claim if succeeds {
    every sighting in seen {
      (any kept in result { kept.sighting == sighting })
        or is_gone(path: sighting.file.path) returned true
    }
  }

  var evidence = List<Evidence>()
  for sighting in seen {
    found = Evidence { owners: owners.of(sighting), sighting }
    is_temporary = found.owners.is_empty() and is_gone(sighting.file.path)
    if not is_temporary { evidence.push(found) }
  }

  evidence
}

// This waits for the last try, which may clean up after an earlier one.
pub fn evidence_of(tries: [Try]) -> List<Evidence> {
  claim if succeeds {
    every one in tries { keeps_packaged(result, one.seen, one.owners) }
  }

  claim if succeeds {
    every kept in result {
      any one in tries {
        one.seen.has(kept.sighting) and kept.owners == one.owners.of(kept.sighting)
      }
    }
  }

  var evidence = List<Evidence>()
  for one in tries { evidence.append(lasting_evidence(one.owners, one.seen)) }
  evidence
}
