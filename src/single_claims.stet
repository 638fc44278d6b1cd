// Lines up a year's claims for the per-claim layers. A "single" is a Loss that holds one claim.
import ./losses { Loss, is_from, single_claim }
import ./money { Money }
import ./years { Source }

// Returns the claims that a per-claim layer has to look at, each as a single, in date order. Those
// of the same minute are in the order that the sources list them. A source's floor is the lowest
// attachment among the per-claim layers for its peril, so a claim that isn't above it is left out.
pub fn claims_above(sources: [Source], floors: [Money]) -> List<Loss> {
  require floors.size == sources.size
  claim are_single_claims(result, sources)
  claim lists_above(result, sources, floors)

  var singles = List<Loss>()
  for at, source in sources {
    for start, item in source.claims {
      invariant every single in singles {
        is_one_claim(single, sources)
          and (single.source < at or (single.source == at and single.start < start))
      }

      invariant are_as_listed(singles) and lists_above(singles, sources[..at], floors[..at])

      if item.amount > floors[at] { singles.push(single_claim(source, at, start)) }
    }
  }

  singles.sort_by_int(single => single.minute)
  singles
}

// Every claim of the year by itself, in date order. This is what a per-claim layer owes on.
pub spec fn each_claim(sources: [Source]) -> [Loss] {
  require Size.of(sources.size) is not none
  claim are_single_claims(result, sources)
  claim lists_every_claim(result, sources)

  by_minute(listed_claims(sources, sources.size))
}

// This is a stable sort, for a proof's list, which may be too long for std's.
spec fn by_minute(singles: [Loss]) -> [Loss] {
  claim every single in result { singles.has(single) }
  claim every single in singles { result.has(single) }
  claim if are_as_listed(singles) { are_in_order(result) }

  last = singles.last() else return []
  earlier = by_minute(singles[..singles.size - 1])
  at = earlier.find_where(single => single.minute > last.minute) else earlier.size
  earlier[..at] + [last] + earlier[at..]
}

// The claims of the first `count` sources, as they're listed.
spec fn listed_claims(sources: [Source], count: Size) -> [Loss] {
  require count <= sources.size
  claim every single in result { is_one_claim(single, sources) and single.source < count }
  claim are_as_listed(result) and lists_every_claim(result, sources[..count])

  if count == 0 { return [] }
  source = sources[count - 1]
  listed_claims(sources, count - 1)
    + range_list(0, source.claims.size).map(start => single_claim(source, count - 1, start))
}

// Says that each is one of the year's claims, and that they're in date order with ties as listed.
pub spec fn are_single_claims(singles: [Loss], sources: [Source]) -> Bool {
  every single in singles { is_one_claim(single, sources) } and are_in_order(singles)
}

spec fn are_in_order(singles: [Loss]) -> Bool {
  every j in 0..singles.size {
    every i in 0..j {
      singles[i].minute < singles[j].minute
        or (singles[i].minute == singles[j].minute and is_listed_before(singles[i], singles[j]))
    }
  }
}

pub spec fn lists_every_claim(singles: [Loss], sources: [Source]) -> Bool {
  every at, source in sources {
    every start in 0..source.claims.size {
      any single in singles { single.source == at and single.start == start }
    }
  }
}

// Says that no claim that's above its source's floor is missing.
pub spec fn lists_above(singles: [Loss], sources: [Source], floors: [Money]) -> Bool {
  floors.size == sources.size and every at, source in sources {
    every start in 0..source.claims.size {
      if source.claims[start].amount > floors[at] {
        any single in singles { single.source == at and single.start == start }
      }
    }
  }
}

pub spec fn is_one_claim(single: Loss, sources: [Source]) -> Bool {
  single.per_claim
    and is_from(single, sources)
    and sources[single.source].claims.get(single.start) is some(item)
    and single.claims == [item]
    and single.minute == item.minute
}

spec fn are_as_listed(singles: [Loss]) -> Bool {
  every j in 0..singles.size {
    every i in 0..j { is_listed_before(singles[i], singles[j]) }
  }
}

spec fn is_listed_before(a: Loss, b: Loss) -> Bool {
  a.source < b.source or (a.source == b.source and a.start < b.start)
}
