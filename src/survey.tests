// The stock, the possible growers and the falls are all tested here, through `survey`.
import ./book { Gift, Harvest, Records }
import ./diary { Count, Family, Season }
import ./samples { gave, grew, homes, puka }

fn state(harvests: [Harvest], gifts: [Gift] = []) -> State {
  survey(puka(Records { harvests, gifts }), homes(), 2022).state
}

// Quispe and Mamani live in different valleys, and each has this many in 2022.
fn state_with_both(tubers: Int, earlier: [Harvest]) -> State {
  state(earlier + [grew(2022, "Quispe", tubers), grew(2022, "Mamani", tubers)])
}

test "a variety is lost only once each of its families has reported none" {
  had = [grew(1990, "Quispe", 1), grew(2021, "Mamani", 50)]
  expect state(had) == :unknown
  expect state(had + [grew(2022, "Mamani", 0)]) == :unknown
  expect state(had + [grew(2022, "Mamani", 0), grew(1989, "Quispe", 0)]) == :unknown
  expect state(had + [grew(2022, "Mamani", 0), grew(1991, "Quispe", 0)]) == :lost
}

test "a valley counts only if a family there has tubers now" {
  lares = [grew(2022, "Quispe", 50), grew(2022, "Huaman", 50)]
  expect state(lares + [grew(2022, "Mamani", 1)]) == :growing([])
  expect state(lares + [grew(2022, "Mamani", 0)]) == :growing([:one_valley("Lares")])
  expect state(lares + [grew(2021, "Mamani", 900)]) == :growing([:one_valley("Lares")])
}

test "under 30 tubers are few" {
  expect state_with_both(15, []) == :growing([])
  expect state([grew(2022, "Quispe", 15), grew(2022, "Mamani", 14)]) == :growing([:scarce])
}

test "a fall of a third within three years is dwindling" {
  for year in 2019..=2021 {
    expect state_with_both(60, [grew(year, "Quispe", 90), grew(year, "Mamani", 90)])
      == :growing([:dwindling(Decline { since: year, fewer: 60 })])
    expect state_with_both(60, [grew(year, "Quispe", 90), grew(year, "Mamani", 89)]) == :growing([])
  }

  expect state_with_both(60, [grew(2018, "Quispe", 900)]) == :growing([])
}

test "one family's small loss doesn't make a plentiful variety dwindle" {
  expect state_with_both(45, [grew(2020, "Condori", 9), grew(2021, "Condori", 0)]) == :growing([])
}

test "a family's silence isn't a fall, but its running out is" {
  earlier = [grew(2020, "Quispe", 60), grew(2020, "Huaman", 500)]
  expect state_with_both(60, earlier) == :growing([])
  expect state_with_both(60, earlier + [grew(2021, "Huaman", 0)])
    == :growing([:dwindling(Decline { since: 2020, fewer: 500 })])
}

test "a family that was given seed is unknown until it reports a later harvest" {
  harvests = [grew(2021, "Quispe", 50), grew(2021, "Mamani", 0), grew(2022, "Quispe", 0)]
  gifts = [gave(2021, "Quispe", "Mamani", 10)]
  expect state(harvests, gifts) == :unknown
  expect state(harvests + [grew(2022, "Mamani", 0)], gifts) == :lost
}

test "this season's gifts move tubers between valleys" {
  harvests = [grew(2022, "Quispe", 50)]
  expect state(harvests, [gave(2022, "Quispe", "Mamani", 10)]) == :growing([])
  expect state(harvests, [gave(2022, "Quispe", "Mamani", 50)]) == :growing([:one_valley("Pisac")])
  expect state(harvests, [gave(2021, "Quispe", "Mamani", 10)]) == :growing([:one_valley("Lares")])
}

test "a gift to a family that ran out doesn't hide the fall" {
  harvests = [
    grew(2020, "Yupanqui", 500),
    grew(2021, "Yupanqui", 0),
    grew(2022, "Quispe", 60),
    grew(2022, "Mamani", 60),
  ]
  expect state(harvests, [gave(2022, "Quispe", "Yupanqui", 1)])
    == :growing([:dwindling(Decline { since: 2020, fewer: 500 })])
}

test "seed that was given away isn't a fall, unless its new family lost it" {
  gifts = [gave(2021, "Quispe", "Mamani", 10), gave(2021, "Quispe", "Yupanqui", 10)]
  giver = [grew(2021, "Quispe", 40), grew(2022, "Quispe", 15)]
  expect state(giver + [grew(2022, "Mamani", 15), grew(2022, "Yupanqui", 15)], gifts)
    == :growing([])
  expect state(giver + [grew(2022, "Mamani", 15)], gifts) == :growing([])
  expect state(giver + [grew(2022, "Mamani", 0), grew(2022, "Yupanqui", 5)], gifts)
    == :growing([:dwindling(Decline { since: 2021, fewer: 20 }), :scarce])
}

fn fall(harvests: [Harvest], gifts: [Gift]) -> Risk? {
  copy state(harvests, gifts).risks().first_where(risk => risk is :dwindling(_))
}

test "gifts made since the latest harvest don't change a fall" (
  counts: Map<(Season, Family), Count>,
  ran_out: Set<(Season, Family)>,
  receivers: Set<Family>,
) {
  harvests = [grew(2022, "Condori", 9)] + counts.map(((year, family), tubers) => {
    grew(year, family.text, if ran_out.has((year, family)) { 0 } else { tubers })
  })

  gifts = receivers.map(family => gave(2022, "Condori", family.text, 1))
  expect fall(harvests, gifts) == fall(harvests, [])
}

// Every planting gives back exactly the seed that was planted, so tubers only change hands.
test "a variety that loses no tuber never dwindles, whoever gives and whoever is silent" (
  first: Map<Family, Count>,
  handovers: Map<(Season, Family, Family), Count>,
  silent: Set<(Season, Family)>,
) {
  var held = Map.of(Family.all, family => (family, Int(first.get(family) else 0)))
  var harvests = List<Harvest>(), gifts = List<Gift>()
  for year in 2020..=2022 {
    for family, tubers in held {
      if not silent.has((year, family)) { harvests.push(grew(year, family.text, tubers)) }
    }

    for (when, giver, receiver), most in handovers {
      tubers = min(most, held[giver])
      if when != year or giver == receiver or tubers == 0 { continue }
      held[giver] -= tubers
      held[receiver] += tubers
      gifts.push(gave(year, giver.text, receiver.text, tubers))
    }
  }

  expect fall(harvests, gifts) is none
}

// What each of the four families does after one harvest: a gift to another, if it has any to give.
type Giving = [(Family, Count); 4]

// Moves the tubers in `held`, and returns the gifts. A family can pass on what it was just given.
fn hand_over(edit held: Map<Family, Int>, year: Year, giving: Giving) -> List<Gift> {
  var gifts = List<Gift>()
  for at, giver in Family.all {
    (receiver, most) = giving[at]
    tubers = min(most, held[giver])
    if giver == receiver or tubers == 0 { continue }
    held[giver] -= tubers
    held[receiver] += tubers
    gifts.push(gave(year, giver.text, receiver.text, tubers))
  }

  gifts
}

// How many tubers a planting gives back for every four.
type Yield = Int where 0 <= it <= 6

test "when every grower counts every year, the fall is that of the plain totals" (
  first: [Count?; 4],
  yields: [[Yield; 4]; 3],
  givings: [Giving; 3],
) {
  var held = Map.of(Family.all, family => (family, (first[Int(family)] else 0) * 5))
  var growers = Family.all.filter(family => held[family] > 0)
  var harvests = growers.map(family => grew(2019, family.text, held[family])), gifts = List<Gift>()
  for at in 0..3 {
    made = hand_over(edit held, 2019 + at, givings[at])
    growers = Family.all.filter(family => {
      held[family] > 0 or made.any(gift => gift.giver == family.text)
    })

    for family in growers {
      held[family] = held[family] * yields[at][Int(family)] / 4
      harvests.push(grew(2020 + at, family.text, held[family]))
    }

    gifts.extend(made)
  }

  left = held.values().sum()
  expected = [2021, 2020, 2019].filter_map(since => {
    then = harvests.filter(row => row.year == since).sum(row => row.tubers)
    if left > 0 and left * 3 <= then * 2 {
      some(Risk.dwindling(Decline { since, fewer: then - left }))
    } else {
      none
    }
  })

  expect fall(harvests, gifts) == expected.first()
  expect fall(harvests, gifts.reversed()) == expected.first()
}

// Condori's tubers rise and fall by themselves, while the others' only change hands, or stay still.
test "passing seed on doesn't change a fall, whoever was silent in the earlier years" (
  own: [Count; 4],
  first: [Count?; 4],
  givings: [Giving; 3],
  silent: Set<(Season, Family)>,
) {
  start = Map.of(Family.all, family => (family, Int(first[Int(family)] else 0)))
  var held = copy start, still = List<Harvest>(), moved = List<Harvest>(), gifts = List<Gift>()
  for year in 2019..=2022 {
    row = grew(year, "Condori", own[year - 2019] * 10)
    still.push(row)
    moved.push(row)
    for family in Family.all {
      if 2020 <= year < 2022 and silent.has((year, family)) { continue }
      if start[family] > 0 { still.push(grew(year, family.text, start[family])) }
      if start[family] > 0 or gifts.any(gift => gift.receiver == family.text) {
        moved.push(grew(year, family.text, held[family]))
      }
    }

    if year < 2022 {
      gifts.extend(hand_over(edit held, year, givings[year - 2019]))
    }
  }

  expect fall(moved, gifts) == fall(still, [])
}

// Two joined names, which Quispe keeps apart. Huaman's rows stand for its rows of the second.
fn fall_when_joined(harvests: [Harvest], gifts: [Gift]) -> Risk? {
  first = Records {
    harvests: harvests.filter(row => row.family != "Huaman"),
    gifts: gifts.filter(gift => gift.giver != "Huaman"),
  }

  second = Records {
    harvests: harvests
      .filter(row => row.family == "Huaman")
      .map(row => Harvest { ..row, family: "Quispe" }),
    gifts: gifts
      .filter(gift => gift.giver == "Huaman")
      .map(gift => Gift { ..gift, giver: "Quispe" }),
  }

  variety = Variety {
    names: ["Puka", "Wila"],
    records: Records {
      harvests: first.harvests + second.harvests,
      gifts: first.gifts + second.gifts,
    },
    by_name: Map.of_pairs([("Puka", first), ("Wila", second)]),
  }

  copy survey(variety, homes(), 2022).state.risks().first_where(risk => risk is :dwindling(_))
}

// For 2019, 2020 and 2021: a count, or no row, and how many tubers were then given to Mamani.
type Years = [(Count?, Count); 3]

test "a name that was left out in earlier years counts just as a silent family does" (
  first: (Years, Count),
  second: (Years, Count),
  others: [Count; 4],
) {
  var harvests = List<Harvest>(), gifts = List<Gift>()
  for at, tubers in others { harvests.push(grew(2019 + at, "Mamani", tubers * 5)) }
  for (family, (years, latest)) in [("Quispe", first), ("Huaman", second)] {
    harvests.extend([grew(2018, family, 20), grew(2022, family, latest)])
    for at, (count, given) in years {
      if count is some(tubers) { harvests.push(grew(2019 + at, family, tubers + given + 1)) }
      if given > 0 { gifts.push(gave(2019 + at, family, "Mamani", given)) }
    }
  }

  expect fall_when_joined(harvests, gifts) == fall(harvests, gifts)
}
