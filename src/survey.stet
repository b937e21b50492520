// Works out how one variety stands in the latest season, from who has tubers now, who may still
// have some, and whether there's been a fall.
import ./book { Home, Year }
import ./decline { Decline, find_decline, has_lost_a_third }
import ./possible_growers { find_unreported, keeps_unreported, may_have_variety, possible_growers }
import ./stock { find_stock, is_stock_of }
import ./variety { Variety }

const few_tubers = 30

pub type Risk = one_valley(Text) | dwindling(Decline) | scarce

// `unknown` means that nobody has counted any this season, but somebody may still have it.
pub type State = lost | unknown | growing(risks: List<Risk>)

pub fn State.risks(self) -> [Risk] {
  if self is :growing(risks) { risks } else { [] }
}

pub data Survey {
  stock: Map<Text, Int>,  // The tubers of each family that's known to have some.
  unknown: List<Text>,    // The other families that may have some.
  valleys: Set<Text>,     // Where the families in `stock` live.
  state: State,
}

pub fn Survey.tubers(self) -> Int { @stock.values().sum() }

pub fn survey(variety: Variety, homes: Map<Text, Home>, season: Year) -> Survey {
  // A variety is lost just when every family that had it has since reported none, and every one
  // that keeps it private has reported on it.
  claim (result.state is :lost) == not any family: Text {
    may_have_variety(variety, family) or keeps_unreported(variety.records, family)
  }

  // Silence never loses a variety: it's enough that a family had some when it last mentioned it.
  spec harvests = variety.records.harvests
  claim every last in harvests {
    if last.tubers > 0
        and harvests.all(other => other.family != last.family or other.year <= last.year) {
      result.state is not :lost
    }
  }

  // Nor is it lost while a family that keeps it private has never reported on it.
  claim every family in variety.records.private_to {
    if harvests.all(row => row.family != family) { result.state is not :lost }
  }

  // No gift hides a fall: a living variety that has lost a third is dwindling.
  claim every since in season - 3..season {
    if result.state is :growing(risks) and has_lost_a_third(variety, since, season) {
      risks.any(risk => risk is :dwindling(_))
    }
  }

  claim is_stock_of(result.stock, variety.records, season)

  growers = possible_growers(variety).union(find_unreported(variety.records))
  prove every harvest in harvests {
    growers.has(harvest.family) == may_have_variety(variety, harvest.family)
  }

  stock = find_stock(variety.records, season)
  valleys = Set.of(stock.map((family, _) => homes[family].valley))
  state: State = if growers.is_empty() {
    :lost
  } else if stock.is_empty() {
    :unknown
  } else {
    :growing(find_risks(stock, valleys, find_decline(variety, season)))
  }

  Survey {
    stock,
    unknown: growers.keys().filter(family => not stock.has(family)).sorted(),
    valleys,
    state,
  }
}

fn find_risks(stock: Map<Text, Int>, valleys: Set<Text>, decline: Decline?) -> List<Risk> {
  var risks = List<Risk>()
  if valleys.keys() is [valley] { risks.push(:one_valley(valley)) }
  if decline is some(fall) { risks.push(:dwindling(fall)) }
  if stock.values().sum() < few_tubers { risks.push(:scarce) }
  risks
}
