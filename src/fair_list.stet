// Prints the gifts for the next seed fair, as a list or as a sheet. Everyone sees them, so they say
// nothing about a family's private varieties, and give no totals.
import csv
import ./attendance { absentees }
import ./book { Book, Year }
import ./disclosure { open_title }
import ./fair_text { results_line, tip_lines, with_valley }
import ./planning { Plan, plan_fair }
import ./stock { is_stock_of, tubers_now }
import ./suggestion { absent_givers }
import ./survey { Risk }
import ./variety { Variety }

const growers_shown = 3

pub fn fair_list(book: Book, season: Year) -> Text {
  claim never uses Variety.title  // That has the private names too.

  plans = plan_fair(book, season)
  gift_count = plans.sum(plan => plan.gifts.size).with_noun("gift", "gifts")
  var parts: List<Text> = ["Seed fair after the {season} harvest: {gift_count} suggested."]
  absent = absentees(book, season)
  var left_out = List<Text>(), to_fetch = List<Text>()
  for plan in plans {
    givers = absent_givers(plan.variety, plan.survey, season, absent)
    if not plan.gifts.is_empty() {
      parts.push(plan_lines(book, plan).join("\n  "))
    } else if not givers.is_empty() {
      to_fetch.push("{open_title(book, plan.variety)}: {givers.sorted().join(", ")}")
    } else {
      growers = open_growers(plan, season)
      if growers.is_empty() { continue }
      left_out.push("{open_title(book, plan.variety)}: {name_growers(book, growers)}")
    }
  }

  if not left_out.is_empty() {
    parts.push("At risk, with no gift to suggest:\n  {left_out.join("\n  ")}")
  }

  if not to_fetch.is_empty() {
    parts.push("Only families that aren't coming can spare:\n  {to_fetch.join("\n  ")}")
  }

  parts.join("\n\n")
}

fn plan_lines(book: Book, plan: Plan) -> List<Text> {
  reasons = plan.survey.state.risks().map(reason).join(", ")
  var lines: List<Text> = ["{open_title(book, plan.variety)} ({reasons})"]
  for gift in plan.gifts {
    giver = with_valley(book, gift.giver)
    home = book.families[gift.receiver]
    receiver = "{gift.receiver} ({home.valley}, {home.altitude} m)"
    lines.push("{giver} gives {gift.tubers} {gift.name} to {receiver}")
    lines.push("  {results_line(book, plan, gift)}")
  }

  lines + tip_lines(plan)
}

fn reason(risk: Risk) -> Text {
  match risk {
    :one_valley(_) => "known in only one valley"
    :dwindling(_) => "dwindling"
    :scarce => "few tubers"
  }
}

// The families that have the variety now and don't keep it private, with the most tubers first.
fn open_growers(plan: Plan, season: Year) -> List<Text> {
  spec records = plan.variety.records
  proved require is_stock_of(plan.survey.stock, records, season)
  claim every family: Text {
    result.has(family)
      == (tubers_now(records, season, family) > 0 and not records.private_to.has(family))
  }

  // Nobody is there twice.
  claim every family in result { result.count(each => each == family) == 1 }

  // The most tubers come first, and a tie goes in order of name.
  claim every at in 1..result.size {
    ahead = tubers_now(records, season, result[at - 1])
    behind = tubers_now(records, season, result[at])
    ahead > behind or (ahead == behind and result[at - 1] <= result[at])
  }

  stock = plan.survey.stock
  stock.keys()
    .filter(family => not plan.variety.records.private_to.has(family))
    .sorted_by(family => (-stock[family], family[..]))
}

// Names the first few, and counts the rest.
fn name_growers(book: Book, growers: [Text]) -> Text {
  named = growers.first_items(growers_shown).map(family => with_valley(book, family)).join(", ")
  if growers.size > growers_shown {
    "{named} and {growers.size - growers_shown} more"
  } else {
    named
  }
}

// The same gifts, as a sheet that the secretary can amend at the fair and then record.
pub fn fair_sheet(book: Book, season: Year) -> Text {
  var writer = csv.Writer.for_people(',', line_ending: :lf)
  writer.write_row(["from", "to", "variety", "tubers"])
  for plan in plan_fair(book, season) {
    for gift in plan.gifts {
      writer.write_row([gift.giver, gift.receiver, gift.name, "{gift.tubers}"])
    }
  }

  // Without the byte-order mark, Excel garbles the accents.
  "\u{feff}{writer.take_text().trim_suffix("\n")}"
}
