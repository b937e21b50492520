// Who has tubers of a variety now.
import ./book { Gift, Harvest, Records, Year }

spec fn counted_by(harvests: [Harvest], year: Int, family: Text) -> Int {
  harvests.sum(row => if row.family == family and row.year == year { row.tubers } else { 0 })
}

// What the family has received since that harvest, less what it has given.
spec fn gained_by(gifts: [Gift], season: Year, family: Text) -> Int {
  gifts.sum(gift => {
    received = if gift.receiver == family { gift.tubers } else { 0 }
    given = if gift.giver == family { gift.tubers } else { 0 }
    if gift.year >= season { received - given } else { 0 }
  })
}

pub spec fn tubers_now(records: Records, season: Year, family: Text) -> Int {
  counted_by(records.harvests, season, family) + gained_by(records.gifts, season, family)
}

// `stock` has just the families that have tubers now, each with its number.
pub spec fn is_stock_of(stock: Map<Text, Int>, records: Records, season: Year) -> Bool {
  every family: Text {
    tubers = tubers_now(records, season, family)
    if stock.get(family) is some(known) { known == tubers and tubers > 0 } else { tubers <= 0 }
  }
}

// Returns what families counted this season, after the gifts that they've made and received.
pub fn find_stock(records: Records, season: Year) -> Map<Text, Int> {
  claim is_stock_of(result, records, season)

  var stock = count(records, season)
  for at, gift in records.gifts {
    invariant every family: Text {
      (stock.get(family) else 0)
        == counted_by(records.harvests, season, family)
          + gained_by(records.gifts[..at], season, family)
    }

    if gift.year < season { continue }
    stock.get_or_insert(gift.giver, 0) -= gift.tubers
    stock.get_or_insert(gift.receiver, 0) += gift.tubers
  }

  stock.filter((_, tubers) => tubers > 0)
}

// Returns the tubers that each family counted in that year.
fn count(records: Records, year: Int) -> Map<Text, Int> {
  claim every family: Text {
    (result.get(family) else 0) == counted_by(records.harvests, year, family)
  }

  var tubers = Map<Text, Int>()
  for harvest in records.harvests {
    if harvest.year == year { tubers.get_or_insert(harvest.family, 0) += harvest.tubers }
  }

  tubers
}
