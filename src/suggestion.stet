// Chooses the next gift that would make one variety safer: its giver, its size and its receiver.
import ./book { Altitude, Records, Year }
import ./disclosure { open_harvests }
import ./fair { Fair }
import ./growing { Band, outcomes_by_band, prospect }
import ./survey { Survey }
import ./variety { Variety }

const handful = 10              // The most tubers in one gift.
pub const gifts_per_season = 2  // Two, since a new planting may fail.

// `name` is the one that the giver offered these tubers under.
pub data Suggestion { giver: Text, receiver: Text, name: Text, tubers: Int }

pub spec fn asked_of(gifts: [Suggestion], family: Text) -> Int {
  gifts.sum(gift => if gift.giver == family { gift.tubers } else { 0 })
}

spec fn asked_under(gifts: [Suggestion], family: Text, name: Text) -> Int {
  gifts.sum(gift => if gift.giver == family and gift.name == name { gift.tubers } else { 0 })
}

// With what it has given already, that's within the family's offer and leaves it half its count.
spec fn can_give(records: Records, season: Year, family: Text, asked: Int) -> Bool {
  report = records.harvests.filter(each => each.family == family and each.year == season)
  given = records.gifts.filter(each => each.giver == family and each.year >= season)
  leaving = asked + given.sum(each => each.tubers)
  leaving <= report.sum(each => each.offered) and leaving * 2 <= report.sum(each => each.tubers)
}

// What a plan for one variety promises to each family that it asks.
pub spec fn respects_givers(gifts: [Suggestion], records: Records, season: Year) -> Bool {
  every gift in gifts {
    gift.tubers > 0
      and not records.private_to.has(gift.giver)
      and can_give(records, season, gift.giver, asked_of(gifts, gift.giver))
  }
}

// The limits hold for each name by itself, so they still do if the names are split after the fair.
pub spec fn respects_each_name(gifts: [Suggestion], variety: Variety, season: Year) -> Bool {
  every gift in gifts {
    variety.by_name.get(gift.name) is some(own)
      and can_give(own, season, gift.giver, asked_under(gifts, gift.giver, gift.name))
  }
}

// Returns one more gift, after those that are planned, if the variety is due one and it can be
// made.
pub fn next_gift(
  variety: Variety,
  found: Survey,
  fair: Fair,
  planned: [Suggestion],
) -> Suggestion? {
  claim if result is some(gift) and respects_givers(planned, variety.records, fair.season) {
    respects_givers(planned + [gift], variety.records, fair.season)
  }

  claim if result is some(gift) and respects_each_name(planned, variety, fair.season) {
    respects_each_name(planned + [gift], variety, fair.season)
  }

  // A family that didn't report, or that keeps this variety private, isn't given any either.
  claim if result is some(gift) {
    fair.reporters.has(gift.receiver) and not variety.records.private_to.has(gift.receiver)
  }

  claim if result is some(gift) {
    not fair.absent.has(gift.giver)
      and not fair.absent.has(gift.receiver)
      and fair.has_room_for(gift.receiver, (fair.received.get(gift.receiver) else 0) + 1)
  }

  if planned.size >= gifts_due(variety.records, found, fair.season) { return none }
  offers = find_offers(variety, fair.season).filter(offer => not fair.absent.has(offer.family))
  offer = try offers.max_by(each => left_of(each, variety, fair.season, planned))
  tubers = min(left_of(offer, variety, fair.season, planned), handful)
  if tubers <= 0 { return none }
  receiver = try choose_receiver(variety.records, found, fair, planned, offer.altitude)
  Suggestion { giver: offer.family, receiver, name: offer.name, tubers }
}

// The families that could be asked for the variety, if it's due a gift and none of them is coming.
pub fn absent_givers(
  variety: Variety,
  found: Survey,
  season: Year,
  absent: Set<Text>,
) -> List<Text> {
  claim every family in result {
    absent.has(family) and not variety.records.private_to.has(family)
  }

  if gifts_due(variety.records, found, season) == 0 { return [] }
  var givers = List<Text>()
  for offer in find_offers(variety, season) {
    if left_of(offer, variety, season, []) <= 0 { continue }
    if not absent.has(offer.family) { return [] }
    givers.push_unique(offer.family)
  }

  givers
}

fn gifts_due(records: Records, found: Survey, season: Year) -> Int {
  recorded = records.gifts.count(gift => gift.year >= season)
  max(gifts_per_season - recorded, if found.valleys.size == 1 { 1 } else { 0 })
}

// `altitude` is that of the plot where these tubers grew.
data Offer { family: Text, name: Text, altitude: Altitude }

fn find_offers(variety: Variety, season: Year) -> List<Offer> {
  var offers = List<Offer>()
  for name, own in variety.by_name {
    for harvest in own.harvests {
      if harvest.year == season and harvest.offered > 0 {
        offers.push(Offer { family: harvest.family, name, altitude: harvest.altitude })
      }
    }
  }

  offers.sorted_by(offer => offer.family[..])
}

// How many more tubers the family can be asked for under that name. They have to be spared both
// from the name's own tubers and from the whole variety's.
fn left_of(offer: Offer, variety: Variety, season: Year, planned: [Suggestion]) -> Int {
  Offer { family, name, .. } = offer
  if variety.records.private_to.has(family) { return 0 }
  asked = planned.sum(gift => if gift.giver == family { gift.tubers } else { 0 })
  asked_by_name =
    planned.sum(gift => if gift.giver == family and gift.name == name { gift.tubers } else { 0 })
  min(
    spare(variety.records, season, family) - asked,
    spare(variety.by_name[name], season, family) - asked_by_name,
  )
}

// How many tubers the family can still give this season. It's negative if it has given extra.
fn spare(records: Records, season: Year, family: Str) -> Int {
  claim every asked: Int {
    can_give(records, season, family, asked) == (asked <= result)
  }

  report = records.harvests.filter(each => each.family == family and each.year == season)
  given = records.gifts.filter(each => each.giver == family and each.year >= season)
  limit = min(report.sum(each => each.offered), report.sum(each => each.tubers) / 2)
  limit - given.sum(each => each.tubers)
}

// Chooses among the families that can take the variety. Each rule only settles ties in those above:
// 1. A valley that lacks the variety.
// 2. The band nearest the giver's plot. One where the variety did well counts as no distance at
//    all, and one where it did badly counts as one band further away than it is.
// 3. The band with the better prospect, so one that did well wins a tie, and a bad one loses it.
// 4. The family that's down for fewer gifts, and then the first by name.
fn choose_receiver(
  records: Records,
  found: Survey,
  fair: Fair,
  planned: [Suggestion],
  grown_at: Altitude,
) -> Text? {
  claim if result is some(family) {
    fair.reporters.has(family) and not records.private_to.has(family) and fair.can_take_one(family)
  }

  candidates = fair.reporters.keys().filter(family => {
    fair.can_take_one(family)
      and not found.stock.has(family)
      and not found.unknown.has(family)
      and not records.private_to.has(family)
      and not planned.any(gift => gift.receiver == family)
  })

  valleys = found.valleys.union(Set.of(planned.map(gift => fair.homes[gift.receiver].valley)))
  outcomes = outcomes_by_band(open_harvests(records))
  source = Band.of(grown_at)

  candidates.min_by(family => {
    home = fair.homes[family]
    band = Band.of(home.altitude)
    outlook = prospect(outcomes, band)
    distance = match outlook {
      :did_well => 0
      :unclear => band.steps_from(source)
      :did_badly => band.steps_from(source) + 1
    }

    outlook_rank = Int(outlook)  // Prospect lists the most promising first.
    (valleys.has(home.valley), distance, outlook_rank, fair.received.get(family) else 0, family)
  })
}
