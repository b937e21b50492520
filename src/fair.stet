// The list of gifts for the next seed fair. Everyone sees it, so it says nothing about a family's
// private varieties, and gives no totals.
import csv
import ./attendance { absentees, places_taken, room_left, stays_home }
import ./book { Book, Year }
import ./growing { Band, outcomes_by_band, tally, tips }
import ./planning {
  Fair, Suggestion, absent_givers, asked_of, gifts_per_season, next_gift, open_harvests,
  respects_each_name, respects_givers,
}
import ./stock { is_stock_of, tubers_now }
import ./survey { Risk, Survey, survey }
import ./variety { Variety, is_whole, names_linked_to, varieties }

const tips_shown = 3
const growers_shown = 3

pub data Plan { variety: Variety, survey: Survey, gifts: List<Suggestion> }

spec fn plans_for(plans: [Plan], name: Text) -> Int {
  plans.count(plan => plan.variety.names.has(name))
}

// How many tubers of the variety with this name all the plans together ask of the family.
spec fn asked_at_fair(plans: [Plan], family: Text, name: Text) -> Int {
  plans.sum(plan => if plan.variety.names.has(name) { asked_of(plan.gifts, family) } else { 0 })
}

spec fn gifts_to(plans: [Plan], family: Text) -> Int {
  plans.sum(plan => plan.gifts.count(gift => gift.receiver == family))
}

// With what it has given already, that's within the family's offer and leaves it half its count.
// It reads the book itself, and not the records that were gathered for a plan.
spec fn can_afford(book: Book, season: Year, family: Text, name: Text, asked: Int) -> Bool {
  names = names_linked_to(book, name)
  report = names
    .flat_map(each => book.harvests_of(each))
    .filter(each => each.family == family and each.year == season)
  given = names
    .flat_map(each => book.gifts_of(each))
    .filter(each => each.giver == family and each.year >= season)
  leaving = asked + given.sum(each => each.tubers)
  asked == 0
    or (leaving <= report.sum(each => each.offered)
      and leaving * 2 <= report.sum(each => each.tubers))
}

// Returns a plan for each variety that's at risk. The rarest come first, and get first choice of
// the families, but every variety has its turn at one gift before any gets a second.
pub fn plan_fair(book: Book, season: Year) -> List<Plan> {
  claim every plan in result {
    is_whole(book, plan.variety) and respects_givers(plan.gifts, plan.variety.records, season)
  }

  // That also holds under the one name that a gift is listed under.
  claim every plan in result { respects_each_name(plan.gifts, plan.variety, season) }

  // The limit holds for the whole fair, and not only for each plan.
  claim every name, _ in book.names {
    every family: Text {
      can_afford(book, season, family, name, asked_at_fair(result, family, name))
    }
  }

  // The varieties that are planned are just those at risk, each once.
  claim every variety in varieties(book) {
    is_safe = survey(variety, book.families, season).state.risks().is_empty()
    every name in variety.names {
      plans_for(result, name) == if is_safe { 0 } else { 1 }
    }
  }

  // Planning a gift moves no tubers.
  claim every plan in result { is_stock_of(plan.survey.stock, plan.variety.records, season) }

  // A family that didn't report is unknown, so it isn't down for a gift.
  claim every plan in result {
    every gift in plan.gifts { book.has_reported(gift.receiver, season) }
  }

  // Whichever of the names a family keeps private, it isn't down for a gift under another.
  claim every plan in result {
    every name in plan.variety.names {
      private_to = book.names[name].private_to
      every gift in plan.gifts {
        not private_to.has(gift.giver) and not private_to.has(gift.receiver)
      }
    }
  }

  // A family that isn't coming neither gives nor receives.
  claim every plan in result {
    every gift in plan.gifts {
      not stays_home(book, season, gift.giver) and not stays_home(book, season, gift.receiver)
    }
  }

  // A family's gifts from the whole fair fit in its room, beside the new varieties it already has.
  claim every family: Text {
    if book.reply(family, season)?.room is some(room) and gifts_to(result, family) > 0 {
      gifts_to(result, family) + places_taken(book, season, family) <= room
    }
  }

  var plans = blank_plans(book, season)
  var fair = Fair {
    season,
    homes: book.families,
    reporters: book.reporters(season),
    absent: absentees(book, season),
    room: room_left(book, season),
  }

  for round in 0..gifts_per_season { plan_round(edit plans, edit fair, round) }

  prove every name, _ in book.names {
    every family: Text {
      can_afford(book, season, family, name, asked_at_fair(plans, family, name))
    }
  } by {
    one_plan_is_affordable(book, season, plans, family, name)
  }

  plans
}

// What each plan promises by itself.
spec fn keeps_rules(plan: Plan, fair: Fair) -> Bool {
  respects_givers(plan.gifts, plan.variety.records, fair.season)
    and respects_each_name(plan.gifts, plan.variety, fair.season)
    and every gift in plan.gifts {
      fair.reporters.has(gift.receiver)
        and not plan.variety.records.private_to.has(gift.receiver)
        and not fair.absent.has(gift.giver)
        and not fair.absent.has(gift.receiver)
    }
}

// The plans keep the rules, and `fair` has counted their gifts, which fit in each family's room.
spec fn is_sound(plans: [Plan], fair: Fair) -> Bool {
  every plan in plans { keeps_rules(plan, fair) }
    and every family: Text {
      gifts_to(plans, family) == (fair.received.get(family) else 0)
    }
    and every family, count in fair.received { fair.has_room_for(family, count) }
}

spec fn same_varieties(was: [Plan], now: [Plan]) -> Bool {
  now.size == was.size and every i in 0..now.size {
    now[i].variety == was[i].variety and now[i].survey.stock == was[i].survey.stock
  }
}

// Gives each variety its turn at one more gift. `round` counts from 0.
fn plan_round(edit plans: List<Plan>, edit fair: Fair, round: Int) {
  proved require is_sound(plans, fair)
  claim is_sound(plans, fair) and same_varieties(old plans, plans)
  claim identical(fair, Fair { ..old fair, received: fair.received })

  for at in 0..plans.size {
    invariant is_sound(plans, fair) and same_varieties(old plans, plans)
    invariant identical(fair, Fair { ..old fair, received: fair.received })

    spec earlier = plans
    spec counted = fair.received
    edit plan = plans[at]
    if plan.gifts.size < round { continue }  // It got nothing last time, and room only shrinks.
    gift = next_gift(plan.variety, plan.survey, fair, plan.gifts) else continue
    fair.received.get_or_insert(gift.receiver, 0) += 1
    spec receiver = gift.receiver
    plan.gifts.push(gift)
    prove every family: Text {
      gifts_to(plans, family) == (fair.received.get(family) else 0)
    } by {
      prove gifts_to(earlier, family) == (counted.get(family) else 0)
      prove gifts_to(plans, family)
        == gifts_to(earlier, family) + if family == receiver { 1 } else { 0 }
    }
  }
}

// Returns the plans in their order, with no gifts yet.
fn blank_plans(book: Book, season: Year) -> List<Plan> {
  claim every plan in result { plan.gifts.is_empty() }
  claim every plan in result { is_stock_of(plan.survey.stock, plan.variety.records, season) }
  claim every variety in varieties(book) {
    is_safe = survey(variety, book.families, season).state.risks().is_empty()
    every name in variety.names {
      plans_for(result, name) == if is_safe { 0 } else { 1 }
    }
  }

  claim every name, _ in book.names { plans_for(result, name) <= 1 }
  claim every plan in result {
    is_whole(book, plan.variety)
      and every name in plan.variety.names { plan.variety.names == names_linked_to(book, name) }
  }

  var plans = varieties(book)
    .map(variety => Plan { variety, survey: survey(variety, book.families, season), gifts: [] })

  spec all = plans
  prove every name, _ in book.names { plans_for(all, name) == 1 }
  plans.retain(plan => not plan.survey.state.risks().is_empty())
  spec unsorted = plans
  prove every plan in all {
    every name in plan.variety.names {
      plans_for(unsorted, name) == if plan.survey.state.risks().is_empty() { 0 } else { 1 }
    }
  } by {
    prove plans_for(all, name) == 1
  }

  plans.sort_by(plan => (plan.survey.tubers(), open_title(book, plan.variety)))
  plans
}

pub fn fair_list(book: Book, season: Year) -> Text {
  claim never uses Variety.title  // That has the private names too.

  plans = plan_fair(book, season)
  gift_count = plans.sum(plan => plan.gifts.size).with_noun("gift", "gifts")
  var parts: List<Text> = ["Seed fair after the {season} harvest: {gift_count} suggested."]
  absent = absentees(book, season)
  var left_out = List<Text>(), to_fetch = List<Text>()
  for plan in plans {
    givers = absent_givers(plan.variety, plan.survey, season, absent)
    if not plan.gifts.is_empty() {
      parts.push(plan_lines(book, plan).join("\n  "))
    } else if not givers.is_empty() {
      to_fetch.push("{open_title(book, plan.variety)}: {givers.sorted().join(", ")}")
    } else {
      growers = open_growers(plan, season)
      if growers.is_empty() { continue }
      left_out.push("{open_title(book, plan.variety)}: {name_growers(book, growers)}")
    }
  }

  if not left_out.is_empty() {
    parts.push("At risk, with no gift to suggest:\n  {left_out.join("\n  ")}")
  }

  if not to_fetch.is_empty() {
    parts.push("Only families that aren't coming can spare:\n  {to_fetch.join("\n  ")}")
  }

  parts.join("\n\n")
}

// The same gifts, as a sheet that the secretary can amend at the fair and then record.
pub fn fair_sheet(book: Book, season: Year) -> Text {
  var writer = csv.Writer.for_people(',', line_ending: :lf)
  writer.write_row(["from", "to", "variety", "tubers"])
  for plan in plan_fair(book, season) {
    for gift in plan.gifts {
      writer.write_row([gift.giver, gift.receiver, gift.name, "{gift.tubers}"])
    }
  }

  // Without the byte-order mark, Excel garbles the accents.
  "\u{feff}{writer.take_text().trim_suffix("\n")}"
}

fn plan_lines(book: Book, plan: Plan) -> List<Text> {
  reasons = plan.survey.state.risks().map(reason).join(", ")
  var lines: List<Text> = ["{open_title(book, plan.variety)} ({reasons})"]
  for gift in plan.gifts {
    giver = with_valley(book, gift.giver)
    home = book.families[gift.receiver]
    receiver = "{gift.receiver} ({home.valley}, {home.altitude} m)"
    lines.push("{giver} gives {gift.tubers} {gift.name} to {receiver}")
    lines.push("  {results_line(book, plan, gift)}")
  }

  lines + tip_lines(plan)
}

// How the variety has fared at the receiver's altitude.
pub fn results_line(book: Book, plan: Plan, gift: Suggestion) -> Text {
  // No result is taken from a family that keeps the variety private.
  claim before outcomes_by_band(shown) {
    every harvest in shown { not plan.variety.records.private_to.has(harvest.family) }
  }

  outcomes = outcomes_by_band(open_harvests(plan.variety.records))
  band = Band.of(book.families[gift.receiver].altitude)
  results = if outcomes.get(band) is some(known) { tally(known) } else { "none yet" }
  "Results at {band.label()}: {results}"
}

pub fn tip_lines(plan: Plan) -> List<Text> {
  // No tip is taken from a family that keeps the variety private.
  claim before tips(shown) {
    every harvest in shown { not plan.variety.records.private_to.has(harvest.family) }
  }

  givers_first = tips(open_harvests(plan.variety.records))
    .sorted_by(tip => not plan.gifts.any(gift => gift.giver == tip.family))
  givers_first.first_items(tips_shown).map(tip => "Tip from {tip.line()}")
}

// The families that have the variety now and don't keep it private, with the most tubers first.
fn open_growers(plan: Plan, season: Year) -> List<Text> {
  spec records = plan.variety.records
  proved require is_stock_of(plan.survey.stock, records, season)
  claim every family: Text {
    result.has(family)
      == (tubers_now(records, season, family) > 0 and not records.private_to.has(family))
  }

  // Nobody is there twice.
  claim every family in result { result.count(each => each == family) == 1 }

  // The most tubers come first, and a tie goes in order of name.
  claim every at in 1..result.size {
    ahead = tubers_now(records, season, result[at - 1])
    behind = tubers_now(records, season, result[at])
    ahead > behind or (ahead == behind and result[at - 1] <= result[at])
  }

  stock = plan.survey.stock
  stock.keys()
    .filter(family => not plan.variety.records.private_to.has(family))
    .sorted_by(family => (-stock[family], family[..]))
}

// Names the first few, and counts the rest.
fn name_growers(book: Book, growers: [Text]) -> Text {
  named = growers.first_items(growers_shown).map(family => with_valley(book, family)).join(", ")
  if growers.size > growers_shown {
    "{named} and {growers.size - growers_shown} more"
  } else {
    named
  }
}

pub fn with_valley(book: Book, family: Str) -> Text { "{family} ({book.families[family].valley})" }

fn reason(risk: Risk) -> Text {
  match risk {
    :one_valley(_) => "known in only one valley"
    :dwindling(_) => "dwindling"
    :scarce => "few tubers"
  }
}

fn open_title(book: Book, variety: Variety) -> Text { open_names(book, variety).join(" = ") }

// Leaves out any name that's only used by families who keep the variety private.
fn open_names(book: Book, variety: Variety) -> List<Text> {
  claim every name in result {
    private_to = variety.records.private_to
    book.harvests_of(name).any(harvest => not private_to.has(harvest.family))
      or book.gifts_of(name).any(gift => not private_to.has(gift.receiver))
  }

  variety.names.filter(name => {
    records = book.names[name]
    users =
      records.harvests.map(harvest => harvest.family) + records.gifts.map(gift => gift.receiver)
    users.any(family => not variety.records.private_to.has(family))
  })
}

// With at most one plan for a variety, what holds of that plan holds of the whole fair.
proof fn one_plan_is_affordable(book: Book, season: Year, plans: [Plan], family: Text, name: Text) {
  require plans_for(plans, name) <= 1
  require every plan in plans {
    is_whole(book, plan.variety)
      and respects_givers(plan.gifts, plan.variety.records, season)
      and if plan.variety.names.has(name) { plan.variety.names == names_linked_to(book, name) }
  }

  claim can_afford(book, season, family, name, asked_at_fair(plans, family, name))

  if plans.first_where(plan => plan.variety.names.has(name)) is some(plan) {
    prove asked_at_fair(plans, family, name) == asked_of(plan.gifts, family)
    names = names_linked_to(book, name)
    prove plan.variety.records.harvests == names.flat_map(each => book.harvests_of(each))
    prove plan.variety.records.gifts == names.flat_map(each => book.gifts_of(each))
    prove asked_of(plan.gifts, family) == 0 or plan.gifts.any(gift => gift.giver == family)
  }
}
