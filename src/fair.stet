// The list of gifts for the next seed fair. Everyone sees it, so it says nothing about a family's
// private varieties, and gives no totals.
import csv
import ./book { Book, Year }
import ./growing { Band, outcomes_by_band, tally, tips }
import ./planning { Fair, Suggestion, open_harvests, respects_givers, suggest }
import ./survey { Risk, Survey, survey }
import ./variety { Variety, is_whole, varieties }

const tips_shown = 3

data Plan { variety: Variety, survey: Survey, gifts: List<Suggestion> }

// Returns a plan for each variety that's at risk. The rarest come first, and get first choice of
// the families.
fn plan_fair(book: Book, season: Year) -> List<Plan> {
  claim every plan in result {
    is_whole(book, plan.variety) and respects_givers(plan.gifts, plan.variety.records, season)
  }

  // Whichever of the names a family keeps private, it isn't down for a gift under another.
  claim every plan in result {
    every name in plan.variety.names {
      private_to = book.names[name].private_to
      every gift in plan.gifts {
        not private_to.has(gift.giver) and not private_to.has(gift.receiver)
      }
    }
  }

  var plans = varieties(book).map(variety => Plan {
    variety,
    survey: survey(variety.records, book.families, season),
    gifts: [],
  })

  plans.retain(plan => not plan.survey.state.risks().is_empty())
  plans.sort_by(plan => (plan.survey.tubers(), open_title(book, plan.variety)))

  var fair = Fair { season, homes: book.families, reporters: book.reporters(season) }
  for edit plan in plans {
    plan.gifts = suggest(plan.variety.records, plan.survey, edit fair)
  }

  plans
}

pub fn fair_list(book: Book, season: Year) -> Text {
  plans = plan_fair(book, season)
  gift_count = plans.sum(plan => plan.gifts.size).with_noun("gift", "gifts")
  var parts: List<Text> = ["Seed fair after the {season} harvest: {gift_count} suggested."]
  var left_out = List<Text>()
  for plan in plans {
    if not plan.gifts.is_empty() {
      parts.push(plan_lines(book, season, plan).join("\n  "))
    } else if plan.survey.stock.any(
      (family, _) => not plan.variety.records.private_to.has(family)
    ) {
      left_out.push(open_title(book, plan.variety))
    }
  }

  if not left_out.is_empty() {
    parts.push("At risk, with no gift to suggest: {left_out.join(", ")}")
  }

  parts.join("\n\n")
}

// The same gifts, as a sheet that the secretary can amend at the fair and then record.
pub fn fair_sheet(book: Book, season: Year) -> Text {
  var writer = csv.Writer.for_people(',', line_ending: :lf)
  writer.write_row(["from", "to", "variety", "tubers"])
  for plan in plan_fair(book, season) {
    for gift in plan.gifts {
      name = offered_as(book, season, plan.variety, gift.giver)
      writer.write_row([gift.giver, gift.receiver, name, "{gift.tubers}"])
    }
  }

  // Without the byte-order mark, Excel garbles the accents.
  "\u{feff}{writer.take_text().trim_suffix("\n")}"
}

fn plan_lines(book: Book, season: Year, plan: Plan) -> List<Text> {
  harvests = open_harvests(plan.variety.records)
  outcomes = outcomes_by_band(harvests)
  reasons = plan.survey.state.risks().map(reason).join(", ")
  var lines: List<Text> = ["{open_title(book, plan.variety)} ({reasons})"]
  for gift in plan.gifts {
    giver = "{gift.giver} ({book.families[gift.giver].valley})"
    home = book.families[gift.receiver]
    receiver = "{gift.receiver} ({home.valley}, {home.altitude} m)"
    name = offered_as(book, season, plan.variety, gift.giver)
    lines.push("{giver} gives {gift.tubers} {name} to {receiver}")

    band = Band.of(home.altitude)
    results = if outcomes.get(band) is some(known) { tally(known) } else { "none yet" }
    lines.push("  Results at {band.label()}: {results}")
  }

  givers_first =
    tips(harvests).sorted_by(tip => not plan.gifts.any(gift => gift.giver == tip.family))
  lines + givers_first.first_items(tips_shown).map(tip => "Tip from {tip.line()}")
}

fn reason(risk: Risk) -> Text {
  match risk {
    :one_valley(_) => "known in only one valley"
    :dwindling(_) => "dwindling"
    :scarce => "few tubers"
  }
}

// Leaves out any name that's only used by families who keep the variety private.
fn open_title(book: Book, variety: Variety) -> Text {
  open_names = variety.names.filter(name => {
    records = book.names[name]
    users =
      records.harvests.map(harvest => harvest.family) + records.gifts.map(gift => gift.receiver)
    users.any(family => not variety.records.private_to.has(family))
  })

  open_names.join(" = ")
}

// The name by which the giver knows the variety.
fn offered_as(book: Book, season: Year, variety: Variety, giver: Str) -> Text {
  variety.names.max_by(name => book.harvest(name, season, giver)?.offered else 0)
    else panic("a variety has a name")
}
