// Takes generated steps in both the program and the diary.
import json
import ./book { Book, Gift, Harvest, Home, Join, Reply }
import ./diary { Answer, Diary, Family, Handover, Name, Report, Season, Step }
import ./family_sheet { record_families }
import ./forgetting
import ./gift_sheet { record_gifts }
import ./harvest_sheet { record_harvest }
import ./naming
import ./privacy
import ./reply_sheet { record_replies }

// Starts with every family and name recorded, and with 2022 as the season.
const opening: List<Step> = [
  :move(:quispe, :lares_high, false),
  :move(:huaman, :lares_low, false),
  :move(:mamani, :pisac_high, false),
  :move(:yupanqui, :ocongate, false),
  :report(Report { year: 2022, family: :quispe, name: :puka, kept: 20, offered: 15 }, false),
  :report(Report { year: 2022, family: :mamani, name: :wila, kept: 2, offered: 12 }, false),
  :report(Report { year: 2020, family: :yupanqui, name: :yana, kept: 9, offered: 9 }, false),
]

pub fn play(steps: [Step]) -> (Book, Diary) {
  var book = Book(), diary = Diary {}
  for step in opening + steps { take_step(edit book, edit diary, step) }
  (book, diary)
}

// The program has to refuse just the steps that the diary does. As in a real run, a refused step's
// book is thrown away.
pub fn take_step(edit book: Book, edit diary: Diary, step: Step) {
  var changed = copy book
  is_done = {
    _ = carry_out(edit changed, step, diary.members())
    true
  } catch _ {
    false
  }

  expect is_done == diary.note(step)
  if is_done { book = changed }
}

fn carry_out(edit book: Book, step: Step, members: [Family]) -> Text {
  match step {
    :report(row, is_correction) => report(edit book, row, "{row.offered}", is_correction)
    :report_private(row) => report(edit book, Report { ..row, offered: 0 }, "private", true)
    :report_briefly(row, is_correction) => {
      sheet = "family,variety,tubers,offered,fared\n{required_cells(row, "{row.offered}")}"
      record_harvest(edit book, row.year, sheet, is_correction)
    }
    :run_out(year, family, name) => report(edit book, Report { year, family, name }, "", true)
    :give(gift, is_correction) => give(edit book, gift.year, [gift], is_correction)
    :reply(year, family, answer, is_correction) => {
      reply(edit book, year, family, answer, is_correction)
    }
    :join(a, b) => naming.join(edit book, a.name, b.name, members.map(family => copy family.text))
    :split(a, b) => naming.split(edit book, a.name, b.name)
    :keep_private(family, name) => privacy.keep_private(edit book, family.text, name.name)
    :share(family, name) => privacy.share(edit book, family.text, name.name)
    :move(family, place, is_correction) => {
      cells = "{family.text},{place.valley},{place.altitude}"
      record_families(edit book, "family,valley,altitude\n{cells}", is_correction)
    }
    :forget_row(year, family, name) => {
      forgetting.forget_harvest(edit book, year, family.text, name.name)
    }
    :forget_family(family) => forgetting.forget_family(edit book, family.text)
  }
}

fn required_cells(row: Report, offer: Str) -> Text {
  "{row.family.text},{row.name.name},{row.tubers()},{offer},{row.fared?.name else ""}"
}

fn report(edit book: Book, row: Report, offer: Str, is_correction: Bool) -> Text {
  altitude = row.plot.map(plot => "{plot.altitude}") else ""
  sheet = """
    family,variety,tubers,offered,fared,tip,altitude
    {required_cells(row, offer)},{row.tip?.name else ""},{altitude}
    """
  record_harvest(edit book, row.year, sheet, is_correction)
}

fn give(edit book: Book, year: Season, gifts: [Handover], is_correction: Bool) -> Text {
  rows = gifts.map(gift => "{gift.giver.text},{gift.receiver.text},{gift.name.name},{gift.tubers}")
  record_gifts(edit book, year, "from,to,variety,tubers\n{rows.join("\n")}", is_correction)
}

fn reply(
  edit book: Book,
  year: Season,
  family: Family,
  answer: Answer,
  is_correction: Bool,
) -> Text {
  coming = if answer.is_coming { "yes" } else { "no" }
  cells = "{family.text},{coming},{answer.room.map(room => "{room}") else ""}"
  record_replies(edit book, year, "family,coming,room\n{cells}", is_correction)
}

fn expect_same_records(book: Book, diary: Diary) {
  expect book.families == Map.of_pairs(diary.homes.map((family, place) => {
    (copy family.text, Home { valley: place.valley, altitude: place.altitude })
  }))

  expect book.joins == diary.joins.map(join => Join {
    first: join.first.name,
    second: join.second.name,
    confirmed_by: join.by.map(family => copy family.text),
  })

  expect book.replies.values().sum(years => years.size) == diary.replies.size
  for (year, family), answer in diary.replies {
    expect book.reply(family.text, year)
      == Reply { is_coming: answer.is_coming, room: answer.room.map(room => room) }
  }

  expect book.season() == diary.season().map(season => season)
  expect book.names.keys() == diary.names.map(name => copy name.name)
  for name in diary.names { expect_same_name(book, diary, name) }
}

fn expect_same_name(book: Book, diary: Diary, name: Name) {
  records = book.names[name.name]
  expect records.harvests == diary.reports.filter(row => row.name == name).map(row => Harvest {
    year: row.year,
    family: row.family.text,
    tubers: row.tubers(),
    offered: row.offered,
    altitude: row.altitude(),
    fared: row.fared,
    tip: row.tip.map(tip => copy tip.name),
  })

  expect records.gifts == diary.gifts.filter(gift => gift.name == name).map(gift => {
    Gift {
      year: gift.year,
      giver: gift.giver.text,
      receiver: gift.receiver.text,
      tubers: gift.tubers,
    }
  })

  private_to = Family.all.filter(family => diary.secrets.has((family, name)))
  expect records.private_to.sorted() == private_to.map(family => copy family.text).sorted()
}

test "after each step, the book holds just what the diary does" (steps: List<Step>) {
  var (book, diary) = play([])
  for step in steps {
    take_step(edit book, edit diary, step)
    expect_same_records(book, diary)
  }

  expect_same_records(json.decode_saved<Book>(json.encode(book)), diary)
}

// Three families and a few tubers, so that rows often meet the same gift, or a limit.
type Pair = Int where 0 <= it <= 3
type Few = Int where 0 <= it <= 6

const pairs: [(Family, Family); 4] = [
  (:quispe, :mamani),
  (:quispe, :huaman),
  (:mamani, :quispe),
  (:huaman, :mamani),
]

fn handovers(year: Season, rows: [(Pair, Name, Few)?]) -> List<Handover> {
  rows.filter_map(row => {
    (pair, name, tubers) = try row
    Handover { year, giver: pairs[pair].0, receiver: pairs[pair].1, name, tubers }
  })
}

// The earlier gifts come before the counts and the join, so they may be ones that are now refused.
test "a sheet of several gifts is recorded, or refused, just as in the diary" (
  earlier: [(Pair, Name, Few)?; 6],
  last_year: [(Pair, Name, Few)?; 2],
  counts: [(Family, Name, Few)?; 6],
  rows: [(Pair, Name, Few)?; 3],
  is_correction: Bool,
) {
  var steps: List<Step> = [
    :forget_row(2022, :quispe, :puka),
    :report(Report { year: 2020, family: :huaman, name: :puka, kept: 1 }, false),
  ]
  for gift in handovers(2020, last_year) + handovers(2022, earlier) {
    steps.push(:give(gift, true))
  }

  for count in counts {
    (family, name, kept) = count else continue
    steps.push(:report(Report { year: 2022, family, name, kept }, true))
  }

  var (book, diary) = play(steps + [:join(:puka, :yana)])
  sheet = handovers(2022, rows)
  if diary.note_gifts(sheet, is_correction) {
    _ = give(edit book, 2022, sheet, is_correction)
    expect_same_records(book, diary)
  } else {
    expect give(edit book, 2022, sheet, is_correction) fails _
  }
}

test "a harvest sheet of any year tells of just the offers that the fair will ignore" (
  steps: List<Step>,
  row: Report,
) {
  var (book, diary) = play(steps)
  if not diary.note(:report_private(row)) { return }
  message = report(edit book, Report { ..row, offered: 0 }, "private", true)
  ignored = diary.reports
    .filter(each => diary.season() == each.year and each.offered > 0)
    .filter(each => diary.is_private(each.family, each.name))
    .map(each => {
      title = diary.names_of(each.name).map(name => name.name).join(" = ")
      "{each.family.text} keeps {title} private, so its offer waits for `papa share`."
    })

  notes = message.lines().filter(line => line.contains("private")).map(line => copy line)
  expect notes.sorted() == ignored.sorted()
}

test "`share` lists just the names that the family still keeps private" (
  steps: List<Step>,
  family: Family,
  name: Name,
) {
  start: List<Step> = [:join(:yana, :wila), :join(:puka, :wila), :keep_private(family, :puka)]
  var (book, diary) = play(start + steps)
  if not diary.note(:share(family, name)) { return }
  names = diary.names_of(name)
  title = names.map(each => each.name).join(" = ")
  kept = names.filter(each => diary.secrets.has((family, each))).map(each => each.name)
  expect privacy.share(edit book, family.text, name.name)
    == if diary.is_private(family, name) {
      "{family.text} still keeps {title} private, until it also shares: {kept.join(", ")}"
    } else {
      "{family.text} doesn't keep {title} private."
    }
}
