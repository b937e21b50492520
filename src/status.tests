// Checks the secretary's report against the diary, after generated histories.
import ./diary { Diary, Family, Name, Step }
import ./playing { play }

fn expected_state(diary: Diary, name: Name) -> Text {
  if not Family.all.any(family => diary.may_have(family, name)) { return "lost" }
  if diary.tubers(name) == 0 { return "unknown" }

  var risks = List<Text>()
  if diary.valleys(name).keys() is [valley] { risks.push("known only in {valley}") }
  if diary.fall(name) is some((since, fewer)) {
    risks.push("dwindling ({fewer} fewer than in {since})")
  }

  if diary.tubers(name) < 30 { risks.push("few tubers") }
  if risks.is_empty() { "secure" } else { risks.join(", ") }
}

fn expected_row(diary: Diary, name: Name) -> Text {
  title = diary.names_of(name).map(other => other.name).join(" = ")
  state = expected_state(diary, name)
  tubers = if state == "unknown" { "?" } else { "{diary.tubers(name)}" }
  known = Family.all.count(family => diary.stock(family, name) > 0)
  unknown = Family.all.count(family => diary.may_have(family, name)) - known
  "{title} {tubers} {known} {unknown} {diary.valleys(name).size} {state}"
}

test "status has each variety once, with the diary's names, figures and state" (steps: List<Step>) {
  (book, diary) = play(steps)
  season = diary.season() else return
  parts = status(book, season, true).split_text("\n\n").map(part => copy part)
  rows = parts[1].lines()[1..].map(line => line.words().list().join(" "))
  expect rows.sorted() == diary.varieties().map(name => expected_row(diary, name)).sorted()

  silent = diary.members().filter(family => not diary.has_reported(family))
  listed = silent.map(family => family.text).sorted().join(", ")
  expect parts[2..] == if silent.is_empty() { [] } else { ["Didn't report, so unknown: {listed}"] }
}
