// Chooses the gifts that would make one variety safer.
import ./book { Harvest, Home, Records, Year }
import ./growing { Band, outcomes_by_band, prospect }
import ./survey { Survey }

const handful = 10          // The most tubers in one gift.
const gifts_per_season = 2  // Two, since a new planting may fail.

pub data Suggestion { giver: Text, receiver: Text, tubers: Int }

// What the plans for all the varieties have in common.
pub data Fair {
  season: Year,
  homes: Map<Text, Home>,
  reporters: Set<Text>,
  received: Map<Text, Int> = Map(),  // How many gifts each family is down for so far.
}

pub spec fn asked_of(gifts: [Suggestion], family: Text) -> Int {
  gifts.sum(gift => if gift.giver == family { gift.tubers } else { 0 })
}

// What a plan for one variety promises to each family that it asks.
pub spec fn respects_givers(gifts: [Suggestion], records: Records, season: Year) -> Bool {
  every gift in gifts {
    report = records.harvests.filter(each => each.family == gift.giver and each.year == season)
    given = records.gifts.filter(each => each.giver == gift.giver and each.year >= season)
    leaving = asked_of(gifts, gift.giver) + given.sum(each => each.tubers)

    gift.tubers > 0
      and not records.private_to.has(gift.giver)
      and leaving <= report.sum(each => each.offered)
      and leaving * 2 <= report.sum(each => each.tubers)  // It keeps at least half.
  }
}

pub fn suggest(records: Records, found: Survey, edit fair: Fair) -> List<Suggestion> {
  claim respects_givers(result, records, fair.season)
  claim identical(fair, Fair { ..old fair, received: fair.received })

  // A family that didn't report, or that keeps this variety private, isn't given any either.
  claim every gift in result {
    fair.reporters.has(gift.receiver) and not records.private_to.has(gift.receiver)
  }

  givers = records.harvests
    .filter(harvest => harvest.year == fair.season and harvest.offered > 0)
    .map(harvest => harvest.family)
    .sorted()
  recorded = records.gifts.count(gift => gift.year >= fair.season)
  wanted = max(gifts_per_season - recorded, if found.valleys.size == 1 { 1 } else { 0 })

  var gifts = List<Suggestion>()
  while gifts.size < wanted {
    invariant respects_givers(gifts, records, fair.season)

    giver = givers.max_by(family => spare(records, fair.season, gifts, family)) else break
    tubers = min(spare(records, fair.season, gifts, giver), handful)
    if tubers <= 0 { break }
    receiver = choose_receiver(records, found, fair, gifts, giver) else break
    fair.received.increment(receiver)
    gifts.push(Suggestion { giver, receiver, tubers })
  }

  gifts
}

// How many more tubers the family can be asked for. It's negative if it has given extra.
fn spare(records: Records, season: Year, planned: [Suggestion], family: Str) -> Int {
  if records.private_to.has(family) { return 0 }
  report = records.harvests.filter(each => each.family == family and each.year == season)
  given = records.gifts.filter(each => each.giver == family and each.year >= season)
  limit = min(report.sum(each => each.offered), report.sum(each => each.tubers) / 2)
  limit
    - given.sum(each => each.tubers)
    - planned.sum(gift => if gift.giver == family { gift.tubers } else { 0 })
}

// Prefers a valley that lacks the variety, then a promising altitude, and then a family that's down
// for fewer gifts.
fn choose_receiver(
  records: Records,
  found: Survey,
  fair: Fair,
  planned: [Suggestion],
  giver: Str,
) -> Text? {
  claim if result is some(family) {
    fair.reporters.has(family) and not records.private_to.has(family)
  }

  candidates = fair.reporters.keys().filter(family => {
    not found.stock.has(family)
      and not found.unknown.has(family)
      and not records.private_to.has(family)
      and not planned.any(gift => gift.receiver == family)
  })

  valleys = found.valleys.union(Set.of(planned.map(gift => fair.homes[gift.receiver].valley)))
  outcomes = outcomes_by_band(open_harvests(records))
  source = Band.of(fair.homes[giver].altitude)

  candidates.min_by(family => {
    home = fair.homes[family]
    band = Band.of(home.altitude)
    outlook = prospect(outcomes, band)
    climb = if outlook is :did_well { 0 } else { (band.low - source.low).abs() }
    (valleys.has(home.valley), Int(outlook), climb, fair.received.get(family) else 0, family)
  })
}

// The harvests that may be made public.
pub fn open_harvests(records: Records) -> List<Harvest> {
  claim every harvest in result { not records.private_to.has(harvest.family) }

  records.harvests.filter(harvest => not records.private_to.has(harvest.family))
}
