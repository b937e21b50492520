// Who may still have a variety, whether or not they've counted any.
import ./book { Harvest, Records, Year }
import ./variety { Variety }

// A family that has listed two of the names in one harvest has to answer for each name.
pub spec fn may_have_variety(variety: Variety, family: Text) -> Bool {
  may_have(variety.records, family)
    or (has_two_rows(variety.records, family)
      and any _, own in variety.by_name { may_have(own, family) })
}

// Returns the families that may have the variety, by what was counted, given and received.
pub fn possible_growers(variety: Variety) -> Set<Text> {
  claim every family: Text { result.has(family) == may_have_variety(variety, family) }

  var growers = growers_in(variety.records)
  for _, own in variety.by_name {
    for family in growers_in(own) {
      if not growers.has(family) and keeps_apart(variety.records, family) { growers.add(family) }
    }
  }

  growers
}

// The family keeps the variety private, and has never had a row for it.
pub spec fn keeps_unreported(records: Records, family: Text) -> Bool {
  records.private_to.has(family) and records.harvests.all(row => row.family != family)
}

pub fn find_unreported(records: Records) -> Set<Text> {
  claim every family: Text { result.has(family) == keeps_unreported(records, family) }

  Set.of(records.private_to.filter(family => records.harvests.all(row => row.family != family)))
}

pub spec fn has_two_rows(records: Records, family: Text) -> Bool {
  any row in records.harvests {
    row.family == family
      and records.harvests.count(other => other.family == family and other.year == row.year) > 1
  }
}

// The family has listed two of the variety's names in one harvest, so it has seed under each, and
// its row under one name says nothing about the other.
pub fn keeps_apart(records: Records, family: Str) -> Bool {
  claim result == has_two_rows(records, family)

  records.harvests.any(row => {
    row.family == family
      and records.harvests.count(other => other.family == family and other.year == row.year) > 1
  })
}

// The family once counted, gave or received seed, and hasn't said since that it has none.
spec fn may_have(records: Records, family: Text) -> Bool {
  records.harvests.any(harvest => {
    harvest.family == family
      and harvest.tubers > 0
      and not reported_none_after(records.harvests, family, harvest.year)
  })
    or records.gifts.any(gift => {
      (gift.giver == family or gift.receiver == family)
        and not reported_none_after(records.harvests, family, gift.year)
    })
}

// Like `possible_growers`, but takes all of these records as one name's.
fn growers_in(records: Records) -> Set<Text> {
  claim every family: Text { result.has(family) == may_have(records, family) }

  ran_out = last_empty_years(records)
  var growers = Set<Text>()
  for harvest in records.harvests {
    if harvest.tubers > 0 and not is_after(ran_out.get(harvest.family), harvest.year) {
      growers.add(harvest.family)
    }
  }

  for gift in records.gifts {
    if not is_after(ran_out.get(gift.giver), gift.year) { growers.add(gift.giver) }
    if not is_after(ran_out.get(gift.receiver), gift.year) { growers.add(gift.receiver) }
  }

  growers
}

spec fn reported_none_after(harvests: [Harvest], family: Text, year: Int) -> Bool {
  any later in harvests {
    later.family == family and later.tubers == 0 and later.year > year
  }
}

// Returns the last year in which each family reported no tubers.
fn last_empty_years(records: Records) -> Map<Text, Int> {
  claim every family: Text, year: Year {
    is_after(result.get(family), year) == reported_none_after(records.harvests, family, year)
  }

  var years = Map<Text, Int>()
  for harvest in records.harvests {
    if harvest.tubers == 0 and not is_after(years.get(harvest.family), harvest.year) {
      years[harvest.family] = harvest.year
    }
  }

  years
}

fn is_after(year: Int?, other: Int) -> Bool { year is some(known) and known > other }

// The family may have had some at that year's harvest, and has no row for it.
pub spec fn is_uncounted(records: Records, family: Text, year: Int) -> Bool {
  until_then = records.harvests.filter(row => row.year <= year)
  had_some = until_then.any(row => {
    row.family == family
      and row.tubers > 0
      and not reported_none_after(until_then, family, row.year)
  })

  had_gift = records.gifts.any(gift => {
    gift.year < year
      and (gift.giver == family or gift.receiver == family)
      and not reported_none_after(until_then, family, gift.year)
  })

  (had_some or had_gift)
    and not records.harvests.any(row => row.family == family and row.year == year)
}

// Returns the families that may have had some at that year's harvest, and didn't say.
pub fn uncounted(records: Records, year: Int) -> Set<Text> {
  claim every family: Text { result.has(family) == is_uncounted(records, family, year) }

  until_then = Records {
    harvests: records.harvests.filter(harvest => harvest.year <= year),
    gifts: records.gifts.filter(gift => gift.year < year),
  }

  growers_in(until_then)
    .difference(Set.of(records.harvests.filter(row => row.year == year).map(row => row.family)))
}
