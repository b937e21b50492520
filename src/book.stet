// Everything that the secretary has recorded. Nothing that can be worked out from it is saved.
import json { Json }

pub const max_altitude = 7000         // In meters. No peak in the Andes is higher.
pub const max_tubers = 1_000_000_000  // More than any family grows, and small enough to add up.

pub type Altitude = Int where 0 <= it <= max_altitude
pub type Tubers = Int where 0 <= it <= max_tubers
pub type Year = Int where 1900 <= it <= 9999, "must be a year such as 2026"

pub data Home { valley: Text, altitude: Altitude }

// How a crop fared. The cases after `poor` say what damaged it.
pub type Outcome = good | fair | poor | frost | hail | drought | disease | pests

// What one family reported about one local name, after one harvest.
pub data Harvest {
  year: Year,
  family: Text,
  tubers: Tubers,
  offered: Tubers,
  altitude: Altitude,
  fared: Outcome?,
  tip: Text?,
} where offered <= tubers

// All that's recorded under one local name.
pub data Records { harvests: List<Harvest> = [] }

pub type Book {
  pub readonly families: Map<Text, Home>,
  pub readonly names: Map<Text, Records> = Map(),
}
  // Every harvest is a member's.
  claim every _, records in @names {
    records.harvests.all(harvest => @families.has(harvest.family))
  }

pub Book is Json { is_saved = true }

pub fn Book.new() -> Book { Book { families: Map() } }

pub fn Book.set_home(edit self, family: Str, take home: Home) { @families[family] = home }

pub fn Book.harvest(self, name: Str, year: Year, family: Str) -> read Harvest? {
  (try @names.get(name)).harvests.first_where(each => each.year == year and each.family == family)
}

// Replaces anything that the family reported under this name for the same year.
pub fn Book.set_harvest(edit self, name: Str, take harvest: Harvest) {
  require @families.has(harvest.family)

  edit records = @names.get_or_insert(name, Records {})
  records.harvests.retain(each => each.year != harvest.year or each.family != harvest.family)
  records.harvests.push(harvest)
}

// The year of the latest harvest, which is the one that every report is about.
pub fn Book.season(self) -> Year? {
  @names.filter_map((_, records) => records.harvests.map(harvest => harvest.year).max()).max()
}

// The families that reported anything for that year.
pub fn Book.reporters(self, year: Year) -> Set<Text> {
  var reporters = Set<Text>()
  for _, records in @names {
    for harvest in records.harvests {
      if harvest.year == year { reporters.add(harvest.family) }
    }
  }

  reporters
}
