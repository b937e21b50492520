// Feeds generated sheets and commands to the program, and keeps a plain diary of the same events,
// which tests compare with what the program prints.
import ./book { Book }
import ./naming
import ./privacy
import ./recording
import ./samples { homes }

pub table Family | text: Str {
  quispe         | "Quispe"
  huaman         | "Huaman"
  mamani         | "Mamani"
  yupanqui       | "Yupanqui"
}

pub type Name = puka | wila | yana
pub type Season = Int where 2020 <= it <= 2022
pub type Count = Int where 0 <= it <= 40

pub data Report { year: Season, family: Family, name: Name, kept: Count, offered: Count }
pub data Handover { year: Season, giver: Family, receiver: Family, name: Name, tubers: Count }

pub type Step =
  | report(Report)
  | run_out(year: Season, family: Family, name: Name)
  | give(Handover)
  | join(Name, Name)
  | split(Name, Name)
  | set_private(Family, Name, Bool)

pub data Diary {
  reports: List<Report> = [],
  gifts: List<Handover> = [],
  joins: Set<(Name, Name)> = Set(),
  secrets: Set<(Family, Name)> = Set(),
}

// With three names, no chain is longer than two joins.
pub fn Diary.same(self, a: Name, b: Name) -> Bool {
  a == b or @joins.has((a, b)) or Name.all.any(c => @joins.has((a, c)) and @joins.has((c, b)))
}

fn Diary.reports_of(self, family: Family, name: Name) -> List<Report> {
  @reports.filter(each => each.family == family and @same(each.name, name))
}

pub fn Diary.is_private(self, family: Family, name: Name) -> Bool {
  Name.all.any(other => @same(name, other) and @secrets.has((family, other)))
}

// Goes through the years in order: each one's harvest, and then its gifts.
pub fn Diary.may_have(self, family: Family, name: Name) -> Bool {
  var has = false
  for year in 2020..=2022 {
    reports = @reports_of(family, name).filter(each => each.year == year)
    if not reports.is_empty() { has = reports.any(each => each.kept + each.offered > 0) }
    for gift in @gifts {
      is_party = gift.giver == family or gift.receiver == family
      if gift.year == year and is_party and @same(gift.name, name) { has = true }
    }
  }

  has
}

// Returns what the family offered and counted in 2022, and what it has given and received since.
pub fn Diary.accounts(self, family: Family, name: Name) -> (Int, Int, Int, Int) {
  reports = @reports_of(family, name).filter(each => each.year == 2022)
  gifts = @gifts.filter(gift => gift.year == 2022 and @same(gift.name, name))
  (
    reports.sum(each => each.offered),
    reports.sum(each => each.kept + each.offered),
    gifts.filter(gift => gift.giver == family).sum(gift => gift.tubers),
    gifts.filter(gift => gift.receiver == family).sum(gift => gift.tubers),
  )
}

fn report(edit book: Book, edit diary: Diary, row: Report) {
  cells = "{row.family.text},{row.name.name},{row.kept + row.offered},{row.offered},"
  _ = recording.record_harvest(
    edit book,
    row.year,
    "family,variety,tubers,offered,fared\n{cells}",
    true,
  )
  diary.reports.retain(
    each => (each.year, each.family, each.name) != (row.year, row.family, row.name)
  )
  diary.reports.push(row)
}

fn take_step(edit book: Book, edit diary: Diary, step: Step) {
  match step {
    :report(row) => report(edit book, edit diary, row)
    :run_out(year, family, name) => {
      report(edit book, edit diary, Report { year, family, name, kept: 0, offered: 0 })
    }
    :give(gift) => {
      if gift.giver == gift.receiver { return }
      cells = "{gift.giver.text},{gift.receiver.text},{gift.name.name},{gift.tubers}"
      _ = recording.record_gifts(edit book, gift.year, "from,to,variety,tubers\n{cells}", true)
      diary.gifts.retain(each => Handover { ..each, tubers: gift.tubers } != gift)
      if gift.tubers > 0 { diary.gifts.push(gift) }
    }
    :join(a, b) => {
      growers = diary.reports.filter(each => each.kept + each.offered > 0)
      is_confirmed = a != b
        and growers.any(x => growers.any(y => x.name == a and y.name == b and x.family != y.family))
      everyone = Family.all.map(family => copy family.text)
      if is_confirmed {
        _ = naming.join(edit book, a.name, b.name, everyone)
        diary.joins.extend([(a, b), (b, a)])
      } else {
        expect naming.join(edit book, a.name, b.name, everyone) fails _
      }
    }
    :split(a, b) => if diary.joins.has((a, b)) {
      _ = naming.split(edit book, a.name, b.name)
      diary.joins.retain(pair => pair != (a, b) and pair != (b, a))
    }
    :set_private(family, name, is_private) => {
      _ = privacy.set_private(edit book, family.text, name.name, is_private)
      for other in Name.all.filter(each => diary.same(name, each)) {
        diary.secrets.retain(secret => secret != (family, other))
        if is_private { diary.secrets.add((family, other)) }
      }
    }
  }
}

// Starts with every name recorded, and with 2022 as the season.
pub fn play(steps: [Step]) -> (Book, Diary) {
  var book = Book(), diary = Diary {}
  for family, home in homes() { book.set_home(family, home) }
  start = [
    Report { year: 2022, family: :quispe, name: :puka, kept: 20, offered: 15 },
    Report { year: 2022, family: :mamani, name: :wila, kept: 2, offered: 12 },
    Report { year: 2020, family: :yupanqui, name: :yana, kept: 9, offered: 9 },
  ]
  for row in start { report(edit book, edit diary, row) }
  for step in steps { take_step(edit book, edit diary, step) }
  (book, diary)
}
