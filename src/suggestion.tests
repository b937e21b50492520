import ./book { Gift, Harvest, Home, Outcome }
import ./samples { gave, grew, homes, puka }
import ./survey { survey }

fn new_fair() -> Fair {
  Fair { season: 2022, homes: homes(), reporters: Set.of(homes().keys()) }
}

// Plans every gift of one variety.
fn plan_at(edit fair: Fair, records: Records) -> Text {
  found = survey(puka(records), homes(), 2022)
  var gifts = List<Suggestion>()
  while next_gift(puka(records), found, fair, gifts) is some(gift) {
    fair.received.increment(gift.receiver)
    gifts.push(gift)
  }

  gifts.map(gift => "{gift.giver} to {gift.receiver} {gift.tubers}").join(", ")
}

fn plan(harvests: [Harvest], gifts: [Gift] = [], private_to: [Text] = []) -> Text {
  var fair = new_fair()
  plan_at(edit fair, Records { harvests, gifts, private_to })
}

test "two handfuls go to two new valleys, near the giver's altitude" {
  expect plan([grew(2022, "Quispe", 100, 50)]) == "Quispe to Mamani 10, Quispe to Yupanqui 10"
}

test "a family gives no more than it offered this season, and keeps half" {
  expect plan([grew(2022, "Quispe", 100, 13)]) == "Quispe to Mamani 10, Quispe to Yupanqui 3"
  expect plan([grew(2022, "Quispe", 7, 7)]) == "Quispe to Mamani 3"
  expect plan([grew(2022, "Quispe", 1, 1)]) == ""
  expect plan([grew(2021, "Quispe", 100, 50), grew(2022, "Quispe", 100, 0)]) == ""
}

test "the family with the most to spare gives" {
  expect plan([grew(2022, "Quispe", 100, 12), grew(2022, "Huaman", 100, 8)])
    == "Quispe to Mamani 10, Huaman to Yupanqui 8"
}

test "gifts already made count against the offer, and aren't suggested again" {
  harvests = [grew(2022, "Quispe", 100, 14)]
  expect plan(harvests, [gave(2022, "Quispe", "Mamani", 10)]) == "Quispe to Yupanqui 4"
  expect plan(harvests, [gave(2022, "Quispe", "Mamani", 20)]) == ""
  expect plan(harvests, [gave(2022, "Quispe", "Mamani", 1), gave(2022, "Quispe", "Huaman", 1)])
    == ""
}

test "gifts from a later harvest still count if that harvest has been forgotten" {
  harvests = [grew(2022, "Quispe", 100, 14)]
  expect plan(harvests, [gave(2023, "Quispe", "Mamani", 10)]) == "Quispe to Yupanqui 4"
  expect plan(harvests, [gave(2023, "Quispe", "Mamani", 1), gave(2023, "Quispe", "Huaman", 1)])
    == ""
}

test "a private variety is neither asked for nor given" {
  harvests = [grew(2022, "Quispe", 100, 50), grew(2022, "Huaman", 100, 5)]
  expect plan(harvests, private_to: ["Quispe", "Mamani"]) == "Huaman to Yupanqui 5"
}

test "past results at an altitude steer the gift" {
  offer = grew(2022, "Quispe", 100, 10)
  expect plan([Harvest { ..offer, fared: :frost }]) == "Quispe to Yupanqui 10"
  low_down = [Harvest { ..grew(2010, "Condori", 5), fared: :good }, grew(2011, "Condori", 0)]
  expect plan(low_down + [offer]) == "Quispe to Condori 10"
}

test "a gift goes to the band nearest this season's plot, wherever the giver lives" (
  home: Altitude,
  plot: Altitude,
  earlier_plot: Altitude,
  first: Altitude,
  second: Altitude,
) {
  var fair = Fair { ..new_fair(), reporters: Set.of(["Quispe", "Condori", "Mamani"]) }
  fair.homes["Quispe"].altitude = home
  fair.homes["Condori"].altitude = first
  fair.homes["Mamani"].altitude = second
  harvests = [
    Harvest { ..grew(2021, "Quispe", 100, 10), altitude: earlier_plot },
    Harvest { ..grew(2022, "Quispe", 100, 10), altitude: plot },
  ]

  is_second_nearer = (second / 200 - plot / 200).abs() < (first / 200 - plot / 200).abs()
  expect plan_at(edit fair, Records { harvests })
    == "Quispe to {if is_second_nearer { "Mamani" } else { "Condori" }} 10"
}

// One of a few neighboring bands, so that ties are common.
type Level = Int where 15 <= it <= 20

// A family that could take the gift, in a new valley or in the giver's.
data Taker { level: Level, is_new_valley: Bool }

test "a gift goes to a new valley, then where it did well, then near the plot, whatever the results" (
  plot: Level,
  takers: [Taker; 3],
  results: [(Level, Outcome)?; 8],
) {
  names = ["Condori", "Mamani", "Yupanqui"]
  var fair = Fair { ..new_fair(), reporters: Set.of(names.map(name => copy name)) }
  for at, taker in takers {
    valley = if taker.is_new_valley { "Pisac" } else { "Lares" }
    fair.homes[names[at]] = Home { valley, altitude: taker.level * 200 + 199 - at * 90 }
  }

  var harvests: List<Harvest> = [
    Harvest { ..grew(2022, "Quispe", 100, 10), altitude: plot * 200 + 50 },
  ]
  var balance = Map<Int, Int>()  // By band: the good and fair results, less the bad ones.
  for at, result in results {
    (level, fared) = result else continue
    harvests.push(Harvest { ..grew(2010 + at, "Huaman", 0), altitude: level * 200, fared })
    balance.get_or_insert(level, 0) += if fared is :good | :fair { 1 } else { -1 }
  }

  planned = plan_at(edit fair, Records { harvests })
  chosen =
    takers[names.find_where(name => planned == "Quispe to {name} 10") else panic("{planned}")]
  score = balance.get(chosen.level) else 0
  for other in takers {
    expect chosen.is_new_valley or not other.is_new_valley
    if chosen.is_new_valley != other.is_new_valley or score > 0 { continue }
    other_score = balance.get(other.level) else 0
    expect other_score <= 0

    // Bad results cost a band one step, and the tie. They never send the gift further than that.
    further = (chosen.level - plot).abs() - (other.level - plot).abs()
    expect further <= match (score < 0, other_score < 0) {
      (false, true) => 1
      (true, false) => -2
      else => 0
    }
  }
}

test "a family that didn't report, or may still have the variety, is passed over" {
  var fair = Fair { ..new_fair(), reporters: Set.of(["Quispe", "Mamani", "Condori"]) }
  harvests = [grew(2022, "Quispe", 100, 10), grew(2021, "Mamani", 5)]
  expect plan_at(edit fair, Records { harvests }) == "Quispe to Condori 10"
}

test "gifts are spread among equally good families" {
  var fair = new_fair()
  records = Records { harvests: [grew(2022, "Mamani", 100, 10)] }
  expect plan_at(edit fair, records) == "Mamani to Huaman 10"
  expect plan_at(edit fair, records) == "Mamani to Quispe 10"
}
