// Works out how one variety stands in the latest season, from its records.
import ./book { Gift, Harvest, Home, Records, Year }
import ./variety { Variety }

const few_tubers = 30
const years_compared = 3

pub data Decline { since: Int, fewer: Int }

pub type Risk = one_valley(Text) | dwindling(Decline) | scarce

// `unknown` means that nobody has counted any this season, but somebody may still have it.
pub type State = lost | unknown | growing(risks: List<Risk>)

pub fn State.risks(self) -> [Risk] {
  if self is :growing(risks) { risks } else { [] }
}

pub data Survey {
  stock: Map<Text, Int>,  // The tubers of each family that's known to have some.
  unknown: List<Text>,    // The other families that may have some.
  valleys: Set<Text>,     // Where the families in `stock` live.
  state: State,
}

pub fn Survey.tubers(self) -> Int { @stock.values().sum() }

spec fn counted_by(harvests: [Harvest], year: Int, family: Text) -> Int {
  harvests.sum(row => if row.family == family and row.year == year { row.tubers } else { 0 })
}

// What the family has received since that harvest, less what it has given.
spec fn gained_by(gifts: [Gift], season: Year, family: Text) -> Int {
  gifts.sum(gift => {
    received = if gift.receiver == family { gift.tubers } else { 0 }
    given = if gift.giver == family { gift.tubers } else { 0 }
    if gift.year >= season { received - given } else { 0 }
  })
}

pub spec fn tubers_now(records: Records, season: Year, family: Text) -> Int {
  counted_by(records.harvests, season, family) + gained_by(records.gifts, season, family)
}

// `stock` has just the families that have tubers now, each with its number.
pub spec fn is_stock_of(stock: Map<Text, Int>, records: Records, season: Year) -> Bool {
  every family: Text {
    tubers = tubers_now(records, season, family)
    if stock.get(family) is some(known) { known == tubers and tubers > 0 } else { tubers <= 0 }
  }
}

spec fn reported_none_after(harvests: [Harvest], family: Text, year: Int) -> Bool {
  any later in harvests {
    later.family == family and later.tubers == 0 and later.year > year
  }
}

// The family once counted, gave or received seed, and hasn't said since that it has none.
spec fn may_have(records: Records, family: Text) -> Bool {
  records.harvests.any(harvest => {
    harvest.family == family
      and harvest.tubers > 0
      and not reported_none_after(records.harvests, family, harvest.year)
  })
    or records.gifts.any(gift => {
      (gift.giver == family or gift.receiver == family)
        and not reported_none_after(records.harvests, family, gift.year)
    })
}

// A family that has listed two of the names in one harvest has to answer for each name.
spec fn may_have_variety(variety: Variety, family: Text) -> Bool {
  may_have(variety.records, family)
    or (has_two_rows(variety.records, family)
      and any _, own in variety.by_name { may_have(own, family) })
}

// The family keeps the variety private, and has never had a row for it.
spec fn keeps_unreported(records: Records, family: Text) -> Bool {
  records.private_to.has(family) and records.harvests.all(row => row.family != family)
}

spec fn has_two_rows(records: Records, family: Text) -> Bool {
  any row in records.harvests {
    row.family == family
      and records.harvests.count(other => other.family == family and other.year == row.year) > 1
  }
}

// The family may have had some at that year's harvest, and has no row for it.
spec fn is_uncounted(records: Records, family: Text, year: Int) -> Bool {
  until_then = records.harvests.filter(row => row.year <= year)
  had_some = until_then.any(row => {
    row.family == family
      and row.tubers > 0
      and not reported_none_after(until_then, family, row.year)
  })

  had_gift = records.gifts.any(gift => {
    gift.year < year
      and (gift.giver == family or gift.receiver == family)
      and not reported_none_after(until_then, family, gift.year)
  })

  (had_some or had_gift)
    and not records.harvests.any(row => row.family == family and row.year == year)
}

// Every grower counted the variety that year, and one that keeps its names apart counted each.
spec fn all_counted(variety: Variety, year: Int) -> Bool {
  every family: Text {
    not is_uncounted(variety.records, family, year)
      and if has_two_rows(variety.records, family) {
        every _, own in variety.by_name { not is_uncounted(own, family, year) }
      }
  }
}

spec fn total(records: Records, year: Int) -> Int {
  records.harvests.sum(row => if row.year == year { row.tubers } else { 0 })
}

// By the plain totals of two harvests that every grower counted, whatever gifts were made.
spec fn has_lost_a_third(variety: Variety, since: Int, season: Year) -> Bool {
  then = total(variety.records, since)
  all_counted(variety, since)
    and all_counted(variety, season)
    and then > 0
    and total(variety.records, season) * 3 <= then * 2
}

pub fn survey(variety: Variety, homes: Map<Text, Home>, season: Year) -> Survey {
  // A variety is lost just when every family that had it has since reported none, and every one
  // that keeps it private has reported on it.
  claim (result.state is :lost) == not any family: Text {
    may_have_variety(variety, family) or keeps_unreported(variety.records, family)
  }

  // Silence never loses a variety: it's enough that a family had some when it last mentioned it.
  spec harvests = variety.records.harvests
  claim every last in harvests {
    if last.tubers > 0
        and harvests.all(other => other.family != last.family or other.year <= last.year) {
      result.state is not :lost
    }
  }

  // Nor is it lost while a family that keeps it private has never reported on it.
  claim every family in variety.records.private_to {
    if harvests.all(row => row.family != family) { result.state is not :lost }
  }

  // No gift hides a fall: a living variety that has lost a third is dwindling.
  claim every since in season - 3..season {
    if result.state is :growing(risks) and has_lost_a_third(variety, since, season) {
      risks.any(risk => risk is :dwindling(_))
    }
  }

  claim is_stock_of(result.stock, variety.records, season)

  keepers = find_variety_keepers(variety).union(find_unreported(variety.records))
  prove every harvest in harvests {
    keepers.has(harvest.family) == may_have_variety(variety, harvest.family)
  }

  stock = find_stock(variety.records, season)
  valleys = Set.of(stock.map((family, _) => homes[family].valley))
  state: State = if keepers.is_empty() {
    :lost
  } else if stock.is_empty() {
    :unknown
  } else {
    :growing(find_risks(stock, valleys, find_decline(variety, season)))
  }

  Survey {
    stock,
    unknown: keepers.keys().filter(family => not stock.has(family)).sorted(),
    valleys,
    state,
  }
}

fn find_variety_keepers(variety: Variety) -> Set<Text> {
  claim every family: Text { result.has(family) == may_have_variety(variety, family) }

  var keepers = find_keepers(variety.records)
  for _, own in variety.by_name {
    for family in find_keepers(own) {
      if not keepers.has(family) and keeps_apart(variety.records, family) { keepers.add(family) }
    }
  }

  keepers
}

fn find_unreported(records: Records) -> Set<Text> {
  claim every family: Text { result.has(family) == keeps_unreported(records, family) }

  Set.of(records.private_to.filter(family => records.harvests.all(row => row.family != family)))
}

// The family has listed two of the variety's names in one harvest, so it has seed under each, and
// its row under one name says nothing about the other.
fn keeps_apart(records: Records, family: Str) -> Bool {
  claim result == has_two_rows(records, family)

  records.harvests.any(row => {
    row.family == family
      and records.harvests.count(other => other.family == family and other.year == row.year) > 1
  })
}

fn find_keepers(records: Records) -> Set<Text> {
  claim every family: Text { result.has(family) == may_have(records, family) }

  ran_out = last_empty_years(records)
  var keepers = Set<Text>()
  for harvest in records.harvests {
    if harvest.tubers > 0 and not is_after(ran_out.get(harvest.family), harvest.year) {
      keepers.add(harvest.family)
    }
  }

  for gift in records.gifts {
    if not is_after(ran_out.get(gift.giver), gift.year) { keepers.add(gift.giver) }
    if not is_after(ran_out.get(gift.receiver), gift.year) { keepers.add(gift.receiver) }
  }

  keepers
}

fn is_after(year: Int?, other: Int) -> Bool { year is some(known) and known > other }

// Returns the last year in which each family reported no tubers.
fn last_empty_years(records: Records) -> Map<Text, Int> {
  claim every family: Text, year: Year {
    is_after(result.get(family), year) == reported_none_after(records.harvests, family, year)
  }

  var years = Map<Text, Int>()
  for harvest in records.harvests {
    if harvest.tubers == 0 and not is_after(years.get(harvest.family), harvest.year) {
      years[harvest.family] = harvest.year
    }
  }

  years
}

// Returns the tubers that each family counted in that year.
fn count(records: Records, year: Int) -> Map<Text, Int> {
  claim every family: Text {
    (result.get(family) else 0) == counted_by(records.harvests, year, family)
  }

  var tubers = Map<Text, Int>()
  for harvest in records.harvests {
    if harvest.year == year { tubers.get_or_insert(harvest.family, 0) += harvest.tubers }
  }

  tubers
}

// Returns what families counted this season, after the gifts that they've made and received.
fn find_stock(records: Records, season: Year) -> Map<Text, Int> {
  claim is_stock_of(result, records, season)

  var stock = count(records, season)
  for at, gift in records.gifts {
    invariant every family: Text {
      (stock.get(family) else 0)
        == counted_by(records.harvests, season, family)
          + gained_by(records.gifts[..at], season, family)
    }

    if gift.year < season { continue }
    stock.get_or_insert(gift.giver, 0) -= gift.tubers
    stock.get_or_insert(gift.receiver, 0) += gift.tubers
  }

  stock.filter((_, tubers) => tubers > 0)
}

fn find_risks(stock: Map<Text, Int>, valleys: Set<Text>, decline: Decline?) -> List<Risk> {
  var risks = List<Risk>()
  if valleys.keys() is [valley] { risks.push(:one_valley(valley)) }
  if decline is some(fall) { risks.push(:dwindling(fall)) }
  if stock.values().sum() < few_tubers { risks.push(:scarce) }
  risks
}

// Finds the latest of the last few years since which a third or more of the tubers have gone. Only
// a family whose tubers are known for both years adds to the fall, so silence never looks like one.
fn find_decline(variety: Variety, season: Year) -> Decline? {
  claim every since in season - 3..season {
    if has_lost_a_third(variety, since, season) { result is not none }
  }

  records = variety.records
  left = records.harvests.sum(row => if row.year == season { Int(row.tubers) } else { 0 })
  unknown_now = uncounted(records, season)
  for since in reverse season - years_compared..season {
    invariant every done in since..season { not has_lost_a_third(variety, done, season) }

    compared = follow_seed(records, since, season)
      .difference(uncounted(records, since))
      .difference(unknown_now)
    proof falls_cover_totals(records, compared, since, season)
    var falls = find_falls(records, compared, since, season)
    discount_left_out(edit falls, variety, since, season)
    fewer = falls.values().sum()
    if fewer > 0 and fewer * 3 >= left + fewer { return Decline { since, fewer } }
  }

  none
}

// These families counted all that was counted in `since`, and have given only to each other.
spec fn holds_all_seed(families: Set<Text>, records: Records, since: Int, season: Year) -> Bool {
  every row in records.harvests {
    if row.year == since { families.has(row.family) }
  }
    and every gift in records.gifts {
      if since <= gift.year < season and families.has(gift.giver) { families.has(gift.receiver) }
    }
}

// Returns the families that counted the variety in `since`, and those that their seed has reached,
// through however many hands, before this season's harvest.
fn follow_seed(records: Records, since: Int, season: Year) -> Set<Text> {
  claim holds_all_seed(result, records, since, season)

  var families = Set.of(records.harvests.filter(row => row.year == since).map(row => row.family))
  loop {
    onward = records.gifts.filter(gift => {
      since <= gift.year < season and families.has(gift.giver) and not families.has(gift.receiver)
    })

    if onward.is_empty() { return families }
    for gift in onward { families.add(gift.receiver) }
  }
}

spec fn counted_among(harvests: [Harvest], families: Set<Text>, year: Int) -> Int {
  harvests.sum(row => if row.year == year and families.has(row.family) { row.tubers } else { 0 })
}

spec fn gained_among(gifts: [Gift], families: Set<Text>, since: Int, season: Year) -> Int {
  gifts.sum(gift => {
    received = if families.has(gift.receiver) { gift.tubers } else { 0 }
    given = if families.has(gift.giver) { gift.tubers } else { 0 }
    if since <= gift.year < season { received - given } else { 0 }
  })
}

// Returns how many fewer tubers each of these families counts this season than it did in `since`,
// allowing for every gift in between. Seed that was given away hasn't gone, unless the family that
// took it has lost it.
fn find_falls(records: Records, families: Set<Text>, since: Int, season: Year) -> Map<Text, Int> {
  claim result.values().sum()
    == counted_among(records.harvests, families, since)
      + gained_among(records.gifts, families, since, season)
      - counted_among(records.harvests, families, season)

  var falls = Map<Text, Int>()
  for at, row in records.harvests {
    invariant falls.values().sum()
      == counted_among(records.harvests[..at], families, since)
        - counted_among(records.harvests[..at], families, season)

    if row.year == since and families.has(row.family) {
      falls.get_or_insert(row.family, 0) += row.tubers
    }

    if row.year == season and families.has(row.family) {
      falls.get_or_insert(row.family, 0) -= row.tubers
    }
  }

  spec counted = falls.values().sum()
  for at, gift in records.gifts {
    invariant falls.values().sum()
      == counted + gained_among(records.gifts[..at], families, since, season)

    if not (since <= gift.year < season) { continue }
    if families.has(gift.receiver) { falls.get_or_insert(gift.receiver, 0) += gift.tubers }
    if families.has(gift.giver) { falls.get_or_insert(gift.giver, 0) -= gift.tubers }
  }

  falls
}

// Takes out of each family's fall the names that it keeps apart, and left out in either year.
fn discount_left_out(edit falls: Map<Text, Int>, variety: Variety, since: Int, season: Year) {
  claim if all_counted(variety, since) and all_counted(variety, season) {
    identical(falls, old falls)
  }

  if variety.by_name.size == 1 { return }  // Nobody can keep one name apart.
  var left_out = Map<Text, Int>()
  for _, own in variety.by_name {
    invariant if all_counted(variety, since) and all_counted(variety, season) {
      left_out.is_empty() and identical(falls, old falls)
    }

    unknown_then = uncounted(own, since)
    unknown_now = uncounted(own, season)
    silent = unknown_then.union(unknown_now)
      .filter(family => falls.has(family) and keeps_apart(variety.records, family))
    if silent.is_empty() { continue }
    for family, fall in find_falls(own, silent, since, season) {
      if fall > 0 and unknown_now.has(family) {
        left_out.get_or_insert(family, 0) += fall
      } else if unknown_then.has(family) {
        falls[family] -= fall
      }
    }
  }

  // Tubers that are left out now may have been counted under the other name, so they're no gain.
  for family, tubers in left_out {
    invariant if all_counted(variety, since) and all_counted(variety, season) {
      identical(falls, old falls)
    }

    falls[family] -= min(tubers, max(falls[family], 0))
  }
}

// The families that may have had some at that year's harvest, and didn't say.
fn uncounted(records: Records, year: Int) -> Set<Text> {
  claim every family: Text { result.has(family) == is_uncounted(records, family, year) }

  until_then = Records {
    harvests: records.harvests.filter(harvest => harvest.year <= year),
    gifts: records.gifts.filter(gift => gift.year < year),
  }

  find_keepers(until_then)
    .difference(Set.of(records.harvests.filter(row => row.year == year).map(row => row.family)))
}

// Gifts among the families cancel out, so their falls add up to at least the fall in the totals.
proof fn falls_cover_totals(records: Records, families: Set<Text>, since: Int, season: Year) {
  claim if holds_all_seed(families, records, since, season) {
    counted_among(records.harvests, families, since) == total(records, since)
      and gained_among(records.gifts, families, since, season) >= 0
      and counted_among(records.harvests, families, season) <= total(records, season)
  }
}
