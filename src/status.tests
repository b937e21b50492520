// Checks the secretary's report against the diary, after generated histories.
import ./diary { Count, Diary, Family, Name, Report, Season, Step }
import ./playing { play, take_step }

fn expected_state(diary: Diary, name: Name) -> Text {
  if not Family.all.any(family => diary.may_have(family, name)) { return "lost" }
  if diary.tubers(name) == 0 { return "unknown" }

  risks = diary.dangers(name).map(danger => match danger {
    :one_valley(valley) => "known only in {valley}"
    :dwindling(since, fewer) => "dwindling ({fewer} fewer than in {since})"
    :few_tubers => "few tubers"
  })

  if risks.is_empty() { "secure" } else { risks.join(", ") }
}

fn expected_row(diary: Diary, name: Name) -> Text {
  title = diary.names_of(name).map(other => other.name).join(" = ")
  state = expected_state(diary, name)
  tubers = if state == "unknown" { "?" } else { "{diary.tubers(name)}" }
  known = Family.all.count(family => diary.stock(family, name) > 0)
  unknown = Family.all.count(family => diary.may_have(family, name)) - known
  "{title} {tubers} {known} {unknown} {diary.valleys(name).size} {state}"
}

test "status has each variety once, with the diary's names, figures and state" (steps: List<Step>) {
  (book, diary) = play(steps)
  season = diary.season() else return
  parts = status(book, season, true).split_text("\n\n").map(part => copy part)
  rows = parts[1].lines()[1..].map(line => line.words().list().join(" "))
  expect rows.sorted() == diary.varieties().map(name => expected_row(diary, name)).sorted()

  silent = diary.members().filter(family => not diary.has_reported(family))
  listed = silent.map(family => family.text).sorted().join(", ")
  expect parts[2..] == if silent.is_empty() { [] } else { ["Didn't report, so unknown: {listed}"] }
}

// Quispe counts 20 each of three joined names in 2020, and then reports these rows. Huaman, who
// confirmed the joins, has since run out. Returns the variety's line in the report.
fn after_listing_all_names(rows: [Report]) -> Text {
  var steps: List<Step> = [:move(:quispe, :lares_high, false), :move(:huaman, :lares_low, false)]
  for name in Name.all {
    steps.push(:report(Report { year: 2020, family: :quispe, name, kept: 20 }, false))
  }

  steps.push(:report(Report { year: 2020, family: :huaman, name: :puka, kept: 1 }, false))
  steps.extend([:join(:puka, :wila), :join(:puka, :yana), :run_out(2022, :huaman, :puka)])
  for row in rows { steps.push(:report(row, true)) }

  var book = Book(), diary = Diary {}
  for step in steps { take_step(edit book, edit diary, step) }
  status(book, 2022, true).lines()[3]
}

test "a family's last word on each name that it lists stands" (
  counts: Map<(Season, Name), Count?>,
) {
  rows =
    counts.map(((year, name), kept) => Report { year, family: :quispe, name, kept: kept else 0 })
  is_all_gone = Name.all.all(name => {
    rows.filter(row => row.name == name).max_by(row => row.year)?.kept == 0
  })

  expect after_listing_all_names(rows).ends_with("lost") == is_all_gone
}

test "leaving out rows never makes a steady variety dwindle" (listed: Set<(Season, Name)>) {
  rows = listed.map(((year, name)) => Report { year, family: :quispe, name, kept: 20 })
  expect not after_listing_all_names(rows).contains("dwindling")
}
