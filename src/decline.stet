// Whether a variety has lost so many tubers that it's dwindling.
import ./book { Gift, Harvest, Records, Year }
import ./possible_growers { has_two_rows, is_uncounted, keeps_apart, uncounted }
import ./variety { Variety }

const years_compared = 3

pub data Decline { since: Int, fewer: Int }

// Every grower counted the variety that year, and one that keeps its names apart counted each.
spec fn all_counted(variety: Variety, year: Int) -> Bool {
  every family: Text {
    not is_uncounted(variety.records, family, year)
      and if has_two_rows(variety.records, family) {
        every _, own in variety.by_name { not is_uncounted(own, family, year) }
      }
  }
}

spec fn total(records: Records, year: Int) -> Int {
  records.harvests.sum(row => if row.year == year { row.tubers } else { 0 })
}

// By the plain totals of two harvests that every grower counted, whatever gifts were made.
pub spec fn has_lost_a_third(variety: Variety, since: Int, season: Year) -> Bool {
  then = total(variety.records, since)
  all_counted(variety, since)
    and all_counted(variety, season)
    and then > 0
    and total(variety.records, season) * 3 <= then * 2
}

// Finds the latest of the last few years since which a third or more of the tubers have gone. Only
// a family whose tubers are known for both years adds to the fall, so silence never looks like one.
pub fn find_decline(variety: Variety, season: Year) -> Decline? {
  claim every since in season - 3..season {
    if has_lost_a_third(variety, since, season) { result is not none }
  }

  records = variety.records
  remaining = records.harvests.sum(row => if row.year == season { Int(row.tubers) } else { 0 })
  unknown_now = uncounted(records, season)
  for since in reverse season - years_compared..season {
    invariant every done in since..season { not has_lost_a_third(variety, done, season) }

    compared = follow_seed(records, since, season)
      .difference(uncounted(records, since))
      .difference(unknown_now)
    proof falls_cover_totals(records, compared, since, season)
    var falls = find_falls(records, compared, since, season)
    discount_left_out(edit falls, variety, since, season)
    fewer = falls.values().sum()
    if fewer > 0 and fewer * 3 >= remaining + fewer { return Decline { since, fewer } }
  }

  none
}

// These families counted all that was counted in `since`, and have given only to each other.
spec fn holds_all_seed(families: Set<Text>, records: Records, since: Int, season: Year) -> Bool {
  every row in records.harvests {
    if row.year == since { families.has(row.family) }
  }
    and every gift in records.gifts {
      if since <= gift.year < season and families.has(gift.giver) { families.has(gift.receiver) }
    }
}

// Returns the families that counted the variety in `since`, and those that their seed has reached,
// through however many hands, before this season's harvest.
fn follow_seed(records: Records, since: Int, season: Year) -> Set<Text> {
  claim holds_all_seed(result, records, since, season)

  var families = Set.of(records.harvests.filter(row => row.year == since).map(row => row.family))
  loop {
    onward = records.gifts.filter(gift => {
      since <= gift.year < season and families.has(gift.giver) and not families.has(gift.receiver)
    })

    if onward.is_empty() { return families }
    for gift in onward { families.add(gift.receiver) }
  }
}

spec fn counted_among(harvests: [Harvest], families: Set<Text>, year: Int) -> Int {
  harvests.sum(row => if row.year == year and families.has(row.family) { row.tubers } else { 0 })
}

spec fn gained_among(gifts: [Gift], families: Set<Text>, since: Int, season: Year) -> Int {
  gifts.sum(gift => {
    received = if families.has(gift.receiver) { gift.tubers } else { 0 }
    given = if families.has(gift.giver) { gift.tubers } else { 0 }
    if since <= gift.year < season { received - given } else { 0 }
  })
}

// Returns how many fewer tubers each of these families counts this season than it did in `since`,
// allowing for every gift in between. Seed that was given away hasn't gone, unless the family that
// took it has lost it.
fn find_falls(records: Records, families: Set<Text>, since: Int, season: Year) -> Map<Text, Int> {
  claim result.values().sum()
    == counted_among(records.harvests, families, since)
      + gained_among(records.gifts, families, since, season)
      - counted_among(records.harvests, families, season)

  var falls = Map<Text, Int>()
  for at, row in records.harvests {
    invariant falls.values().sum()
      == counted_among(records.harvests[..at], families, since)
        - counted_among(records.harvests[..at], families, season)

    if row.year == since and families.has(row.family) {
      falls.get_or_insert(row.family, 0) += row.tubers
    }

    if row.year == season and families.has(row.family) {
      falls.get_or_insert(row.family, 0) -= row.tubers
    }
  }

  spec counted = falls.values().sum()
  for at, gift in records.gifts {
    invariant falls.values().sum()
      == counted + gained_among(records.gifts[..at], families, since, season)

    if not (since <= gift.year < season) { continue }
    if families.has(gift.receiver) { falls.get_or_insert(gift.receiver, 0) += gift.tubers }
    if families.has(gift.giver) { falls.get_or_insert(gift.giver, 0) -= gift.tubers }
  }

  falls
}

// Gifts among the families cancel out, so their falls add up to at least the fall in the totals.
proof fn falls_cover_totals(records: Records, families: Set<Text>, since: Int, season: Year) {
  claim if holds_all_seed(families, records, since, season) {
    counted_among(records.harvests, families, since) == total(records, since)
      and gained_among(records.gifts, families, since, season) >= 0
      and counted_among(records.harvests, families, season) <= total(records, season)
  }
}

// A family that keeps the variety's names apart may leave one out of a harvest. This corrects its
// fall for that, in one way if the name was left out in `since`, and in another if it is now.
fn discount_left_out(edit falls: Map<Text, Int>, variety: Variety, since: Int, season: Year) {
  claim if all_counted(variety, since) and all_counted(variety, season) {
    identical(falls, old falls)
  }

  if variety.by_name.size == 1 { return }  // Nobody can keep one name apart.
  left_out = find_left_out(variety, falls, since, season)

  // A name that was left out earlier has no count to compare with, so it's neither fall nor gain.
  for family, fall in left_out.earlier { falls[family] -= fall }

  // A name that's left out now is no fall. But its tubers may have been counted under another name,
  // so they can only cancel the family's fall, and never turn it into a gain.
  for family, fall in left_out.now { falls[family] -= min(fall, max(falls[family], 0)) }
}

// The part of each family's fall that comes from names that it left out. A name that was left out
// of both harvests is under `now` if it seems to have fallen, and otherwise under `earlier`.
data LeftOut {
  earlier: Map<Text, Int> = Map(),  // Negative if those names seem to have gained.
  now: Map<Text, Int> = Map(),      // Only from names that seem to have fallen.
}

// Looks only at the families in `falls`, and of those only at the ones that keep names apart.
fn find_left_out(variety: Variety, falls: Map<Text, Int>, since: Int, season: Year) -> LeftOut {
  claim if all_counted(variety, since) and all_counted(variety, season) {
    result.earlier.is_empty() and result.now.is_empty()
  }

  var left_out = LeftOut {}
  for _, own in variety.by_name {
    invariant if all_counted(variety, since) and all_counted(variety, season) {
      left_out.earlier.is_empty() and left_out.now.is_empty()
    }

    unknown_earlier = uncounted(own, since)
    unknown_now = uncounted(own, season)
    silent = unknown_earlier.union(unknown_now)
      .filter(family => falls.has(family) and keeps_apart(variety.records, family))
    if silent.is_empty() { continue }
    for family, fall in find_falls(own, silent, since, season) {
      if fall > 0 and unknown_now.has(family) {
        left_out.now.get_or_insert(family, 0) += fall
      } else if unknown_earlier.has(family) {
        left_out.earlier.get_or_insert(family, 0) += fall
      }
    }
  }

  left_out
}
