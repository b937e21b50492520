// Checks the whole fair, with its list, sheet and slips, against the diary, after generated
// histories.
import csv
import json
import ./book { Book, Outcome }
import ./diary { Accounts, Answer, Count, Diary, Family, Handover, Name, Report, Season, Step }
import ./fair_list { fair_list, fair_sheet }
import ./gift_sheet { record_gifts }
import ./playing { play, take_step }
import ./slips { all_slips, slips_for }

fn sheet_gifts(book: Book, season: Season) -> List<Handover> {
  csv.rows(fair_sheet(book, season), ',')[1..].map(row => Handover {
    year: season,
    giver: Family.from_name(row[0].lower_ascii()) else panic("not a family"),
    receiver: Family.from_name(row[1].lower_ascii()) else panic("not a family"),
    name: Name.from_name(row[2]) else panic("not a name"),
    tubers: row[3].to_int() else panic("not a number"),
  })
}

// After these gifts, the family could give one more tuber of the variety, under one of its names.
fn can_spare(diary: Diary, family: Family, name: Name, planned: [Handover]) -> Bool {
  season = diary.season() else panic("there's no harvest")
  leaving = (diary.gifts + planned).filter(
    gift => gift.year >= season and gift.giver == family and diary.same(gift.name, name)
  )
  Accounts { offered, counted, .. } = diary.accounts(family, name)
  in_all = leaving.sum(gift => gift.tubers) + 1
  in_all <= offered and in_all * 2 <= counted and diary.reports.any(row => {
    by_name = leaving.filter(gift => gift.name == row.name).sum(gift => gift.tubers) + 1
    (row.year, row.family) == (season, family)
      and diary.same(row.name, name)
      and by_name <= row.offered
      and by_name * 2 <= row.tubers()
  })
}

// The families that could be asked for some after those gifts, if they came.
fn sparers(diary: Diary, name: Name, planned: [Handover]) -> List<Family> {
  Family.all.filter(family => {
    can_spare(diary, family, name, planned) and not diary.is_private(family, name)
  })
}

// The families that could be given the variety, if they came and had room.
fn takers(diary: Diary, name: Name) -> List<Family> {
  Family.all.filter(family => {
    diary.has_reported(family)
      and not diary.may_have(family, name)
      and not diary.is_private(family, name)
  })
}

fn gifts_wanted(diary: Diary, name: Name) -> Int {
  season = diary.season() else panic("there's no harvest")
  made = diary.gifts.count(gift => diary.same(gift.name, name) and gift.year >= season)
  max(2 - made, if diary.valleys(name).size == 1 { 1 } else { 0 })
}

fn listed_varieties(diary: Diary) -> List<Name> {
  diary.varieties()
    .filter(name => not diary.dangers(name).is_empty())
    .sorted_by(name => (diary.tubers(name), expected_title(diary, name)))
}

test "the gifts respect every family's offers and privacy" (steps: List<Step>) {
  (book, diary) = play(steps)
  season = diary.season() else return
  gifts = sheet_gifts(book, season)
  for gift in gifts {
    Accounts { offered, counted, given, .. } = diary.accounts(gift.giver, gift.name)
    asked = gifts
      .filter(each => each.giver == gift.giver and diary.same(each.name, gift.name))
      .sum(each => each.tubers)
    expect asked + given <= offered and (asked + given) * 2 <= counted
    expect not diary.is_private(gift.giver, gift.name)
    expect takers(diary, gift.name).has(gift.receiver)
    expect 1 <= gift.tubers <= 10
    expect diary.reports.any(each => {
      (each.year, each.family, each.name) == (season, gift.giver, gift.name) and each.offered > 0
    })
  }
}

// Quispe has these tubers under two joined names, and others could take them.
fn with_two_names(puka: (Count, Count), wila: (Count, Count)) -> List<Step> {
  [
    :report(
      Report { year: 2022, family: :quispe, name: :puka, kept: puka.0, offered: puka.1 },
      true,
    ),
    :report(
      Report { year: 2022, family: :quispe, name: :wila, kept: wila.0, offered: wila.1 },
      true,
    ),
    :report(Report { year: 2020, family: :huaman, name: :puka, kept: 1 }, true),
    :join(:puka, :wila),
    :run_out(2022, :huaman, :puka),
    :run_out(2022, :mamani, :wila),
  ]
}

test "each row of a harvest can afford the gifts that are listed under its name" (
  puka: (Count, Count),
  wila: (Count, Count),
  steps: List<Step>,
) {
  (book, diary) = play(with_two_names(puka, wila) + steps)
  season = diary.season() else return
  gifts = sheet_gifts(book, season)
  for gift in gifts {
    leaving = (gifts + diary.gifts)
      .filter(each => each.year >= season and (each.giver, each.name) == (gift.giver, gift.name))
      .sum(each => each.tubers)
    expect diary.reports.any(row => {
      (row.year, row.family, row.name) == (season, gift.giver, gift.name)
        and leaving <= row.offered
        and leaving * 2 <= row.tubers()
    })
  }
}

test "a variety in one valley is sent to another whenever it can be" (steps: List<Step>) {
  (book, diary) = play(steps)
  season = diary.season() else return
  for name in Name.all {
    valleys = diary.valleys(name)
    others = sheet_gifts(book, season).filter(gift => not diary.same(gift.name, name))
    has_giver = sparers(diary, name, []).any(family => diary.is_coming(family))
    has_receiver = takers(diary, name).any(family => {
      not valleys.has(diary.valley(family)) and diary.can_take(family, others)
    })

    if valleys.size == 1 and has_giver and has_receiver {
      expect sheet_gifts(book, season)
        .any(gift => diary.same(gift.name, name) and not valleys.has(diary.valley(gift.receiver)))
    }
  }
}

test "a variety at risk gets its two gifts, unless nobody can give or take one" (
  rows: ((Count, Count), (Count, Count))?,
  steps: List<Step>,
) {
  start = if rows is some((puka, wila)) { with_two_names(puka, wila) } else { [] }
  (book, diary) = play(start + steps)
  season = diary.season() else return
  for name in listed_varieties(diary) {
    gifts = sheet_gifts(book, season).filter(gift => diary.same(gift.name, name))
    wanted = gifts_wanted(diary, name)
    expect gifts.size <= wanted
    expect Set.of(gifts.map(gift => gift.receiver)).size == gifts.size

    has_giver = sparers(diary, name, gifts).any(family => diary.is_coming(family))
    has_receiver = takers(diary, name).any(family => {
      not gifts.any(gift => gift.receiver == family)
        and diary.can_take(family, sheet_gifts(book, season))
    })

    if has_giver and has_receiver { expect gifts.size == wanted }
  }
}

// A reply from each family, or none.
type Answers = [Answer?; 4]

fn record_answers(edit book: Book, edit diary: Diary, answers: Answers) {
  season = diary.season() else return
  for at, family in Family.all {
    answer = answers[at] else continue
    take_step(edit book, edit diary, :reply(season, family, answer, true))
  }
}

// A busier fair than most histories make: every family has reported, three have something to offer,
// a fourth may too, some gifts have been made, and then some families reply.
data Gathering {
  fourth_offer: Name?,
  made: [(Family, Family, Name)?; 6],
  steps: List<Step>,
  answers: Answers,
}

fn Gathering.play(self) -> (Book, Diary) {
  var start: List<Step> = [
    :report(Report { year: 2022, family: :yupanqui, name: :yana, kept: 25, offered: 15 }, true),
    :report(Report { year: 2022, family: :mamani, name: :wila, kept: 10, offered: 12 }, true),
    :run_out(2022, :huaman, :puka),
  ]
  if @fourth_offer is some(name) {
    start.push(:report(Report { year: 2022, family: :huaman, name, kept: 3, offered: 3 }, true))
  }

  for gift in @made {
    (giver, receiver, name) = gift else continue
    start.push(:give(Handover { year: 2022, giver, receiver, name, tubers: 1 }, true))
  }

  var (book, diary) = play(start + @steps)
  record_answers(edit book, edit diary, @answers)
  (book, diary)
}

test "in two rounds, each variety gets a gift just when those who come can give and plant it" (
  gathering: Gathering,
) {
  (book, diary) = gathering.play()
  season = diary.season() else return
  gifts = sheet_gifts(book, season)
  var planned = List<Handover>()
  for round in 0..2 {
    for name in listed_varieties(diary) {
      own = gifts.filter(gift => diary.same(gift.name, name))
      givers = sparers(diary, name, planned).filter(family => diary.is_coming(family))
      receivers = takers(diary, name).filter(family => {
        diary.can_take(family, planned)
          and not own.first_items(round).any(gift => gift.receiver == family)
      })

      if round < gifts_wanted(diary, name) and not givers.is_empty() and not receivers.is_empty() {
        expect own.get(round) is some(gift)
          and givers.has(gift.giver)
          and receivers.has(gift.receiver)
        planned.push(own[round])
      }
    }
  }

  expect planned.size == gifts.size
}

test "the fair's sheet is never refused" (gathering: Gathering) {
  var (book, diary) = gathering.play()
  season = diary.season() else return
  sheet = fair_sheet(book, season)
  expect record_gifts(edit book, season, sheet, false).starts_with("Recorded")
}

test "once the fair's gifts are recorded, nobody has more new varieties than it had room for" (
  gathering: Gathering,
) {
  var (book, diary) = gathering.play()
  season = diary.season() else return
  gifts = sheet_gifts(book, season)
  for gift in gifts {
    expect diary.is_coming(gift.giver) and diary.can_take(gift.receiver, [])
    take_step(edit book, edit diary, :give(gift, false))
  }
}

fn open_reports(diary: Diary, name: Name) -> List<Report> {
  diary.names_of(name)
    .flat_map(other => diary.reports.filter(each => each.name == other))
    .filter(each => not diary.is_private(each.family, name))
}

fn is_open_name(diary: Diary, name: Name) -> Bool {
  open_reports(diary, name).any(each => each.name == name)
    or diary.gifts.any(gift => gift.name == name and not diary.is_private(gift.receiver, name))
}

fn expected_title(diary: Diary, name: Name) -> Text {
  diary.names_of(name).filter(each => is_open_name(diary, each)).map(each => each.name).join(" = ")
}

fn expected_reasons(diary: Diary, name: Name) -> List<Text> {
  diary.dangers(name).map(danger => match danger {
    :one_valley(_) => "known in only one valley"
    :dwindling(_, _) => "dwindling"
    :few_tubers => "few tubers"
  })
}

fn expected_results(diary: Diary, gift: Handover) -> Text {
  low = diary.homes[gift.receiver].altitude / 200 * 200
  nearby = open_reports(diary, gift.name).filter(each => low <= each.altitude() < low + 200)
  results = Outcome.all.filter_map(outcome => {
    times = nearby.count(each => each.fared == outcome)
    if times > 0 { some("{times} {outcome.name}") } else { none }
  })

  "\n    Results at {low}-{low + 199} m: "
    + if results.is_empty() { "none yet" } else { results.join(", ") }
}

fn expected_gift(diary: Diary, gift: Handover) -> Text {
  home = diary.homes[gift.receiver]
  giver = "{gift.giver.text} ({diary.valley(gift.giver)})"
  receiver = "{gift.receiver.text} ({home.valley}, {home.altitude} m)"
  "\n  {giver} gives {gift.tubers} {gift.name.name} to {receiver}" + expected_results(diary, gift)
}

fn expected_tips(diary: Diary, name: Name, givers: [Family]) -> Text {
  reports = open_reports(diary, name).sorted_by(each => {
    (not givers.has(each.family), -each.year, each.family.text, each.tip?.name else "")
  })

  var shown = List<Report>(), lines = ""
  for report in reports {
    tip = report.tip else continue
    if shown.size == 3 or shown.any(each => each.family == report.family and each.tip == tip) {
      continue
    }

    shown.push(report)
    lines.add(
      "\n  Tip from {report.family.text} ({report.altitude()} m, {report.year}): {tip.name}"
    )
  }

  lines
}

fn expected_growers(diary: Diary, name: Name) -> Text? {
  growers = Family.all
    .filter(family => diary.stock(family, name) > 0 and not diary.is_private(family, name))
    .sorted_by(family => (-diary.stock(family, name), family.text))
    .map(family => "{family.text} ({diary.valley(family)})")
  match growers {
    [] => none
    [first, second, third, _] => "{first}, {second}, {third} and 1 more"
    else => growers.join(", ")
  }
}

test "the printed list has the sheet's gifts, and just the open names, results and tips" (
  steps: List<Step>,
) {
  (book, diary) = play(steps)
  expect_list(book, diary)
}

test "the printed list says whose seed could be fetched" (gathering: Gathering) {
  (book, diary) = gathering.play()
  expect_list(book, diary)
}

type Few = Int where 0 <= it <= 4

// Every family has counted a few tubers, so ties and a fourth grower are common.
test "the printed list says who grows the varieties that get no gift" (
  counts: [Few; 4],
  steps: List<Step>,
  answers: Answers,
) {
  var start = List<Step>()
  for at, family in Family.all {
    start.push(:report(Report { year: 2022, family, name: :puka, kept: counts[at] }, true))
  }

  var (book, diary) = play(start + steps)
  record_answers(edit book, edit diary, answers)
  expect_list(book, diary)
}

// The gifts are the sheet's, which the tests above judge. All the rest comes from the diary.
fn expect_list(book: Book, diary: Diary) {
  season = diary.season() else return
  gifts = sheet_gifts(book, season)
  at_risk = listed_varieties(diary)
  expect gifts.all(gift => at_risk.any(name => diary.same(name, gift.name)))

  count = gifts.size.with_noun("gift", "gifts")
  var expected = "Seed fair after the {season} harvest: {count} suggested."
  var left_out = "", to_fetch = ""
  for name in at_risk {
    givers = if gifts_wanted(diary, name) > 0 { sparers(diary, name, []) } else { [] }
    own = gifts.filter(gift => diary.same(name, gift.name))
    title = expected_title(diary, name)
    if not own.is_empty() {
      expected.add("\n\n{title} ({expected_reasons(diary, name).join(", ")})")
      for gift in own { expected.add(expected_gift(diary, gift)) }
      expected.add(expected_tips(diary, name, own.map(gift => gift.giver)))
    } else if givers.size > 0 and not givers.any(family => diary.is_coming(family)) {
      to_fetch.add("\n  {title}: {givers.map(family => family.text).sorted().join(", ")}")
    } else if expected_growers(diary, name) is some(growers) {
      left_out.add("\n  {title}: {growers}")
    }
  }

  if left_out != "" {
    expected.add("\n\nAt risk, with no gift to suggest:{left_out}")
  }

  if to_fetch != "" {
    expected.add("\n\nOnly families that aren't coming can spare:{to_fetch}")
  }

  expect fair_list(book, season) == expected
}

fn expected_slip(diary: Diary, gifts: [Handover], family: Family) -> Text? {
  first = try gifts.first_where(gift => gift.giver == family or gift.receiver == family)
  var slip = "{family.text} ({diary.valley(family)}), for the fair after the {first.year} harvest"
  var names = List<Name>()
  for gift in gifts {
    if gift.giver == family { names.push_unique(gift.name) }
  }

  for name in names {
    own = gifts.filter(gift => gift.giver == family and gift.name == name)
    shares =
      own.map(gift => "{gift.tubers} for {gift.receiver.text} ({diary.valley(gift.receiver)})")
    slip.add("\n  Bring {own.sum(gift => gift.tubers)} {name.name}: {shares.join(", ")}")
  }

  for gift in gifts.filter(each => each.receiver == family) {
    giver = "{gift.giver.text} ({diary.valley(gift.giver)})"
    givers = gifts.filter(each => diary.same(each.name, gift.name)).map(each => each.giver)
    slip.add("\n  Take home {gift.tubers} {gift.name.name} from {giver}")
    slip.add(expected_results(diary, gift))
    slip.add(expected_tips(diary, gift.name, givers).replace("\n", "\n  "))
  }

  slip
}

test "the slips have the sheet's gifts, and the list's results and tips" (gathering: Gathering) {
  (book, diary) = gathering.play()
  season = diary.season() else return
  gifts = sheet_gifts(book, season)
  nothing = "Nothing to bring or take home."
  for family in diary.members() {
    expect slips_for(book, season, [copy family.text])
      == (expected_slip(diary, gifts, family) else nothing)
  }

  slips = diary.members()
    .sorted_by(family => (diary.valley(family), family.text))
    .filter_map(family => expected_slip(diary, gifts, family))
  expect all_slips(book, season) == if gifts.is_empty() { nothing } else { slips.join("\n\n") }
}

fn all_that_is_public(book: Book, season: Season) -> (Text, Text, Text) {
  (fair_list(book, season), fair_sheet(book, season), all_slips(book, season))
}

test "the fair can't tell what a private family offered, advised or saw" (
  steps: List<Step>,
  answers: Answers,
  other: Report,
) {
  var (book, diary) = play(steps)
  record_answers(edit book, edit diary, answers)
  take_step(edit book, edit diary, :keep_private(other.family, other.name))
  season = diary.season() else return
  before = all_that_is_public(book, season)
  for row in diary.reports.filter(each => diary.is_private(each.family, each.name)) {
    // The count stays, since private tubers count toward a variety's safety.
    changed = Report {
      ..row,
      kept: row.offered,
      offered: row.kept,
      fared: other.fared,
      tip: other.tip,
      plot: other.plot,
    }

    take_step(edit book, edit diary, :report(changed, true))
    expect all_that_is_public(book, season) == before
  }
}

test "the fair can't tell how a private name is spelled" (
  steps: List<Step>,
  answers: Answers,
  name: Name,
) {
  var (book, diary) = play(steps)
  record_answers(edit book, edit diary, answers)
  for row in diary.reports.filter(each => each.name == name) {
    take_step(edit book, edit diary, :keep_private(row.family, name))
  }

  season = diary.season() else return
  if is_open_name(diary, name) { return }
  for spelling in ["allqa", "yuraq"] {
    renamed = json.decode_saved<Book>(json.encode(book).replace(name.name, spelling))
    expect all_that_is_public(renamed, season) == all_that_is_public(book, season)
  }
}
