// What each family brings to the fair and takes home. A slip tells nothing that the fair's list
// doesn't, so it's made from the list's own gifts, results and tips.
import ./book { Book, Year }
import ./fair_text { results_line, tip_lines, with_valley }
import ./planning { Plan, plan_fair }
import ./variety { Variety }

pub fn all_slips(book: Book, season: Year) -> Text {
  families =
    book.families.keys().sorted_by(family => (book.families[family].valley[..], family[..]))
  slips_for(book, season, families)
}

pub fn slips_for(book: Book, season: Year, families: [Text]) -> Text {
  claim never uses Variety.title  // That has the private names too.

  plans = plan_fair(book, season)
  var slips = List<Text>()
  for family in families {
    lines = bring_lines(book, plans, family) + take_home_lines(book, plans, family)
    if lines.is_empty() { continue }
    heading = "{with_valley(book, family)}, for the fair after the {season} harvest"
    slips.push("{heading}\n  {lines.join("\n  ")}")
  }

  if slips.is_empty() { "Nothing to bring or take home." } else { slips.join("\n\n") }
}

fn bring_lines(book: Book, plans: [Plan], family: Str) -> List<Text> {
  plans
    .flat_map(plan => plan.gifts.filter(gift => gift.giver == family))
    .group_by(gift => gift.name)
    .map((name, gifts) => {
      shares = gifts.map(gift => "{gift.tubers} for {with_valley(book, gift.receiver)}")
      "Bring {gifts.sum(gift => gift.tubers)} {name}: {shares.join(", ")}"
    })
}

fn take_home_lines(book: Book, plans: [Plan], family: Str) -> List<Text> {
  var lines = List<Text>()
  for plan in plans {
    for gift in plan.gifts {
      if gift.receiver != family { continue }
      lines.push("Take home {gift.tubers} {gift.name} from {with_valley(book, gift.giver)}")
      lines.push("  {results_line(book, plan, gift)}")
      for tip in tip_lines(plan) { lines.push("  {tip}") }
    }
  }

  lines
}
