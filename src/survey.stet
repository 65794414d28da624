// What every community has said about every use, which shows whom the center has yet to visit.
import ./archive { Archive }
import ./stance { Stance }

// `stances` has every community, by its name and in the order declared.
pub data Survey { use: Text, meaning: Text, stances: Map<Text, Stance> }

// Returns a survey of each use on the archive's day, in the order declared.
pub fn surveys(archive: Archive) -> List<Survey> {
  claim result.map(survey => survey.use) == archive.catalog.uses.keys()
  claim every survey in result {
    every community, _ in archive.catalog.communities {
      identical(survey.stances.get(community), archive.stance_of_community(community, survey.use))
    }
  }

  communities = archive.catalog.communities.keys()
  archive.catalog.uses.map((use, meaning) => Survey {
    use,
    meaning,
    stances: Map.of(communities, community => (community, archive.look_up_stance(community, use))),
  })
}
