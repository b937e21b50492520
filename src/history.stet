// The secretary's report on one variety. It shows what families keep private.
import unicode
import ./book { Book, Gift, Harvest, Join, Records, Year }
import ./growing { outcomes_by_band, tally, tips }
import ./refusal { refusal }
import ./status { describe }
import ./survey { Survey, survey }
import ./variety { Variety }

pub fn history(book: Book, variety: Variety, season: Year) -> Text {
  records = variety.records
  if records.is_blank() { fail refusal("nothing is recorded about {variety.title()}") }
  found = survey(variety, book.families, season)
  joins = book.joins.filter(join => variety.names.has(join.first))
  gifts = records.gifts.sorted_by(gift => gift.year)

  var parts: List<Text> = ["{variety.title()}: {describe(found.state)}"]
  add_section(edit parts, "Names", joins.map(join_line))
  add_section(edit parts, "Families after the {season} harvest", family_lines(book, records, found))
  add_section(edit parts, "Harvests", harvest_lines(book, variety))
  add_section(edit parts, "Results by altitude", altitude_lines(records.harvests))
  add_section(edit parts, "Gifts", gifts.map(gift_line))
  add_section(edit parts, "Tips", tips(records.harvests).map(tip => tip.line()))
  parts.join("\n\n")
}

fn add_section(edit parts: List<Text>, heading: Str, lines: [Text]) {
  if not lines.is_empty() { parts.push("{heading}\n  {lines.join("\n  ")}") }
}

fn aligned(rows: [List<Text>], alignments: [unicode.Align]) -> List<Text> {
  unicode.format_table(rows, alignments).lines().map(line => copy line.trim_end())
}

fn join_line(join: Join) -> Text {
  "{join.first} = {join.second}, confirmed by {join.confirmed_by.join(", ")}"
}

fn gift_line(gift: Gift) -> Text {
  "{gift.year}: {gift.giver} gave {gift.receiver} {gift.tubers.with_noun("tuber", "tubers")}"
}

fn family_lines(book: Book, records: Records, found: Survey) -> List<Text> {
  var rows = List<List<Text>>()
  for family in found.stock.keys().sorted() + found.unknown {
    rows.push([
      family,
      book.families[family].valley,
      if found.stock.get(family) is some(tubers) { "{tubers}" } else { "unknown" },
      if records.private_to.has(family) { "private" } else { "" },
    ])
  }

  aligned(rows, [:left, :left, :right])
}

fn harvest_lines(book: Book, variety: Variety) -> List<Text> {
  var rows = List<List<Text>>()
  for name in variety.names {
    for harvest in book.names[name].harvests {
      rows.push([
        "{harvest.year}",
        harvest.family,
        name,
        "{harvest.tubers}",
        "{harvest.offered}",
        "{harvest.altitude} m",
        if harvest.fared is some(outcome) { outcome.name } else { "" },
      ])
    }
  }

  rows.sort()
  rows.insert(0, ["Year", "Family", "Name", "Tubers", "Offered", "Altitude", "Fared"])
  aligned(rows, [:left, :left, :left, :right, :right, :right])
}

fn altitude_lines(harvests: [Harvest]) -> List<Text> {
  outcomes = outcomes_by_band(harvests)
  outcomes.keys().sorted_by(band => band.low).map(band => "{band.label()}: {tally(outcomes[band])}")
}
