// What families have learned about growing a variety: its results by altitude, and their tips.
import ./book { Altitude, Harvest, Outcome }

const band_meters = 200

// The altitudes that count as alike, such as 3,800 to 3,999 m.
pub data Band { low: Int }

pub fn Band.of(altitude: Altitude) -> Band { Band { low: altitude - altitude % band_meters } }

pub fn Band.label(self) -> Text { "{@low}-{@low + band_meters - 1} m" }

pub fn Band.steps_from(self, other: Band) -> Int { (@low - other.low).abs() / band_meters }

pub fn outcomes_by_band(harvests: [Harvest]) -> Map<Band, List<Outcome>> {
  var outcomes = Map<Band, List<Outcome>>()
  for harvest in harvests {
    if harvest.fared is some(outcome) {
      outcomes.get_or_insert(Band.of(harvest.altitude), []).push(outcome)
    }
  }

  outcomes
}

// From the most promising to the least.
pub type Prospect = did_well | unclear | did_badly

pub fn prospect(outcomes: Map<Band, List<Outcome>>, band: Band) -> Prospect {
  results = outcomes.get(band) else return :unclear
  well = results.count(outcome => outcome is :good | :fair)
  badly = results.size - well
  if well > badly { :did_well } else if well < badly { :did_badly } else { :unclear }
}

// Returns a text such as "3 good, 1 frost".
pub fn tally(outcomes: [Outcome]) -> Text {
  Outcome.all
    .filter(outcome => outcomes.has(outcome))
    .map(outcome => "{outcomes.count(each => each == outcome)} {outcome.name}")
    .join(", ")
}

pub data Tip { family: Text, year: Int, altitude: Altitude, words: Text }

pub fn Tip.line(self) -> Text { "{@family} ({@altitude} m, {@year}): {@words}" }

// Returns the newest first. A tip that a family has repeated is there only once.
pub fn tips(harvests: [Harvest]) -> List<Tip> {
  var all = harvests.filter_map(harvest => Tip {
    family: harvest.family,
    year: harvest.year,
    altitude: harvest.altitude,
    words: try harvest.tip,
  })

  all.sort_by(tip => (-tip.year, tip.family[..], tip.words[..]))

  var seen = Set<(Text, Text)>()
  all.filter(tip => seen.add((tip.family, tip.words)))
}
