// The secretary's report on every variety.
import unicode
import ./book { Book, Year }
import ./survey { Risk, State, Survey, survey }
import ./variety { varieties }

data Line { title: Text, survey: Survey }

pub fn status(book: Book, season: Year, shows_all: Bool) -> Text {
  var lines = varieties(book)
    .filter(variety => not variety.records.is_blank())
    .map(variety => Line { title: variety.title(), survey: survey(variety, book.families, season) })

  lines.sort_by(line => (Int(standing(line.survey.state)), line.survey.tubers(), line.title[..]))

  counts = Standing.all.map(each => {
    "{lines.count(line => standing(line.survey.state) == each)} {each.label}"
  })

  var parts: List<Text> = ["After the {season} harvest: {counts.join(", ")}."]

  if not shows_all {
    lines.retain(line => standing(line.survey.state) is not :secure)
  }

  if not lines.is_empty() { parts.push(format_lines(lines)) }

  reporters = book.reporters(season)
  silent = book.families.keys().filter(family => not reporters.has(family)).sorted()
  if not silent.is_empty() { parts.push("Didn't report, so unknown: {silent.join(", ")}") }
  parts.join("\n\n")
}

// In the order in which they're listed.
table Standing | label: Str {
  at_risk      | "at risk"
  unknown      | "unknown"
  lost         | "lost"
  secure       | "secure"
}

fn standing(state: State) -> Standing {
  match state {
    :lost => :lost
    :unknown => :unknown
    :growing(risks) => if risks.is_empty() { :secure } else { :at_risk }
  }
}

fn format_lines(lines: [Line]) -> Text {
  var rows: List<List<Text>> = [["Variety", "Tubers", "Families", "Unknown", "Valleys", "State"]]
  for line in lines {
    found = line.survey
    rows.push([
      line.title,
      if found.state is :unknown { "?" } else { "{found.tubers()}" },
      "{found.stock.size}",
      "{found.unknown.size}",
      "{found.valleys.size}",
      describe(found.state),
    ])
  }

  unicode.format_table(rows, [:left, :right, :right, :right, :right]).trim_end()
}

pub fn describe(state: State) -> Text {
  match state {
    :lost => "lost"
    :unknown => "unknown"
    :growing([]) => "secure"
    :growing(risks) => risks.map(describe_risk).join(", ")
  }
}

fn describe_risk(risk: Risk) -> Text {
  match risk {
    :one_valley(valley) => "known only in {valley}"
    :dwindling(fall) => "dwindling ({fall.fewer} fewer than in {fall.since})"
    :scarce => "few tubers"
  }
}
