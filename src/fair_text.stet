// The wording that the fair's list and the slips share.
import ./book { Book }
import ./disclosure { open_harvests }
import ./growing { Band, outcomes_by_band, tally, tips }
import ./planning { Plan }
import ./suggestion { Suggestion }

const tips_shown = 3

pub fn with_valley(book: Book, family: Str) -> Text { "{family} ({book.families[family].valley})" }

// How the variety has fared at the receiver's altitude.
pub fn results_line(book: Book, plan: Plan, gift: Suggestion) -> Text {
  // No result is taken from a family that keeps the variety private.
  claim before outcomes_by_band(shown) {
    every harvest in shown { not plan.variety.records.private_to.has(harvest.family) }
  }

  outcomes = outcomes_by_band(open_harvests(plan.variety.records))
  band = Band.of(book.families[gift.receiver].altitude)
  results = if outcomes.get(band) is some(known) { tally(known) } else { "none yet" }
  "Results at {band.label()}: {results}"
}

pub fn tip_lines(plan: Plan) -> List<Text> {
  // No tip is taken from a family that keeps the variety private.
  claim before tips(shown) {
    every harvest in shown { not plan.variety.records.private_to.has(harvest.family) }
  }

  givers_first = tips(open_harvests(plan.variety.records))
    .sorted_by(tip => not plan.gifts.any(gift => gift.giver == tip.family))
  givers_first.first_items(tips_shown).map(tip => "Tip from {tip.line()}")
}
