// A plain diary of what the secretary does, to compare the program with. It's written from NOTES.md
// and README.md, and calls none of the program's code.
import ./book { Outcome }

pub table Family | text: Str {
  quispe         | "Quispe"
  huaman         | "Huaman"
  mamani         | "Mamani"
  yupanqui       | "Yupanqui"
}

pub table Place | valley: Str | altitude: Int {
  lares_high    | "Lares"     | 3900
  lares_low     | "Lares"     | 3800
  pisac_high    | "Pisac"     | 3850
  pisac_low     | "Pisac"     | 3300
  ocongate      | "Ocongate"  | 4100
}

pub type Name = puka | wila | yana
pub type Advice = sow_early | hill_twice
pub type Season = Int where 2020 <= it <= 2022
pub type Count = Int where 0 <= it <= 40
pub type Places = Int where 0 <= it <= 2

// One row of a harvest sheet.
pub data Report {
  year: Season,
  family: Family,
  name: Name,
  kept: Count = 0,
  offered: Count = 0,
  fared: Outcome? = none,
  tip: Advice? = none,
  plot: Place? = none,  // A report that's in the diary always has one.
}

pub fn Report.tubers(self) -> Int { @kept + @offered }

pub fn Report.altitude(self) -> Int { @plot?.altitude else panic("it isn't in the diary") }

fn Report.is_about(self, year: Season, family: Family, name: Name) -> Bool {
  (@year, @family, @name) == (year, family, name)
}

pub data Handover { year: Season, giver: Family, receiver: Family, name: Name, tubers: Count }

pub data Answer { is_coming: Bool, room: Places? }

pub data Joining { first: Name, second: Name, by: List<Family> }

fn Joining.is_between(self, a: Name, b: Name) -> Bool {
  (@first, @second) == (a, b) or (@first, @second) == (b, a)
}

pub type Step =
  | report(Report, is_correction: Bool)
  | report_private(Report)                       // The word `private` stands in place of the offer.
  | report_briefly(Report, is_correction: Bool)  // The sheet has no optional column.
  | run_out(year: Season, family: Family, name: Name)
  | give(Handover, is_correction: Bool)
  | reply(year: Season, family: Family, answer: Answer, is_correction: Bool)
  | join(Name, Name)  // Every member confirms it.
  | split(Name, Name)
  | keep_private(Family, Name)
  | share(Family, Name)
  | move(Family, Place, is_correction: Bool)  // This also brings back a family that was forgotten.
  | forget_row(year: Season, family: Family, name: Name)
  | forget_family(Family)

pub data Diary {
  homes: Map<Family, Place> = Map(),
  names: List<Name> = [],  // In the order in which they were first recorded.
  reports: List<Report> = [],
  gifts: List<Handover> = [],
  joins: List<Joining> = [],
  secrets: Set<(Family, Name)> = Set(),
  replies: Map<(Season, Family), Answer> = Map(),
}

// Writes down a step. Returns false, and writes nothing, if the program has to refuse it.
pub fn Diary.note(edit self, step: Step) -> Bool {
  match step {
    :report(row, is_correction) => return @note_report(row, is_correction)
    :report_private(row) => {
      if not @note_report(Report { ..row, offered: 0 }, true) { return false }
      @note_private(row.family, row.name)
    }
    :report_briefly(row, is_correction) => {
      was = @reports.first_where(each => each.is_about(row.year, row.family, row.name))
      return @note_report(Report { ..row, tip: was?.tip, plot: none }, is_correction)
    }
    :run_out(year, family, name) => return @note_report(Report { year, family, name }, true)
    :give(gift, is_correction) => return @note_gifts([gift], is_correction)
    :reply(year, family, answer, is_correction) => {
      if @season() != year or not @homes.has(family) { return false }
      is_change = @replies.get((year, family)) is some(was) and was != answer
      if is_change and not is_correction { return false }
      @replies[(year, family)] = answer
    }
    :join(first, second) => {
      growers = @reports.filter(each => each.tubers() > 0)
      is_confirmed = growers.any(a => growers.any(b => {
        a.name == first and b.name == second and a.family != b.family
      }))

      if first == second or not is_confirmed { return false }
      @joins.push_unique(Joining { first, second, by: @members() })
    }
    :split(a, b) => {
      if not @is_joined(a, b) { return false }
      @joins.retain(join => not join.is_between(a, b))
    }
    :keep_private(family, name) => {
      if not (@homes.has(family) and @names.has(name)) { return false }
      @note_private(family, name)
    }
    :share(family, name) => {
      if not (@homes.has(family) and @names.has(name)) { return false }
      @secrets.retain(secret => secret != (family, name))
    }
    :move(family, place, is_correction) => {
      if not is_correction and @homes.get(family) is some(home) and home != place { return false }
      @homes[family] = place
    }
    :forget_row(year, family, name) => {
      if not @reports.any(each => each.is_about(year, family, name)) { return false }
      @reports.retain(each => not each.is_about(year, family, name))
      if not @mentions_name(name) { @names.retain(each => each != name) }
    }
    :forget_family(family) => {
      if not @homes.has(family) or @mentions_family(family) { return false }
      @homes.retain((each, _) => each != family)
      @replies.retain((key, _) => key.1 != family)
    }
  }

  true
}

fn Diary.note_report(edit self, row: Report, is_correction: Bool) -> Bool {
  home = @homes.get(row.family) else return false
  was = @reports.first_where(each => each.is_about(row.year, row.family, row.name))
  report = Report { ..row, plot: row.plot else was?.plot else home }
  if not is_correction and was is some(before) and before != report { return false }

  @reports.retain(each => not each.is_about(row.year, row.family, row.name))
  @reports.push(report)
  @names.push_unique(row.name)
  true
}

// Writes down a sheet of gifts from one harvest: all of its rows, or none.
pub fn Diary.note_gifts(edit self, rows: [Handover], is_correction: Bool) -> Bool {
  if Set.of(rows.map(row => (row.giver, row.receiver, row.name))).size < rows.size { return false }
  var after = copy self
  for row in rows {
    if not after.note_gift(row, is_correction) { return false }
  }

  for row in rows {
    counted = @counted(row.giver, @names_of(row.name), row.year) else continue
    (given, received) = after.exchanged(row.giver, @names_of(row.name), row.year)
    (given_before, _) = @exchanged(row.giver, @names_of(row.name), row.year)
    if given > given_before and given > counted + received { return false }
  }

  @gifts = after.gifts
  true
}

// Returns what the family gave, and what it was given, from that year's harvest.
fn Diary.exchanged(self, family: Family, names: [Name], year: Int) -> (Int, Int) {
  gifts = @gifts_between(names, year, year + 1)
  (
    gifts.filter(gift => gift.giver == family).sum(gift => gift.tubers),
    gifts.filter(gift => gift.receiver == family).sum(gift => gift.tubers),
  )
}

fn Diary.note_gift(edit self, gift: Handover, is_correction: Bool) -> Bool {
  is_possible = (gift.tubers == 0 or @reports.any(each => each.year == gift.year))
    and @names.has(gift.name)
    and @homes.has(gift.giver)
    and @homes.has(gift.receiver)
    and gift.giver != gift.receiver
  others = @gifts.filter(each => Handover { ..each, tubers: gift.tubers } != gift)
  is_change = others.size < @gifts.size and not @gifts.has(gift)
  if not is_possible or (is_change and not is_correction) { return false }

  has_twin = @names_of(gift.name).any(
    name => others.any(
      each => Handover { ..each, tubers: gift.tubers } == Handover { ..gift, name }
    )
  )
  if has_twin and others.size == @gifts.size { return false }

  @gifts = others
  if gift.tubers > 0 { @gifts.push(gift) }
  true
}

fn Diary.note_private(edit self, family: Family, name: Name) {
  for other in @names_of(name) { @secrets.add((family, other)) }
}

fn Diary.mentions_name(self, name: Name) -> Bool {
  @reports.any(each => each.name == name)
    or @gifts.any(gift => gift.name == name)
    or @joins.any(join => join.first == name or join.second == name)
    or @secrets.any(secret => secret.1 == name)
}

fn Diary.mentions_family(self, family: Family) -> Bool {
  @reports.any(each => each.family == family)
    or @gifts.any(gift => gift.giver == family or gift.receiver == family)
    or @joins.any(join => join.by.has(family))
    or @secrets.any(secret => secret.0 == family)
}

pub fn Diary.members(self) -> List<Family> { Family.all.filter(family => @homes.has(family)) }

pub fn Diary.season(self) -> Season? { @reports.map(each => each.year).max() }

pub fn Diary.valley(self, family: Family) -> Str { @homes[family].valley }

fn Diary.is_joined(self, a: Name, b: Name) -> Bool { @joins.any(join => join.is_between(a, b)) }

// With three names, no chain is longer than two joins.
pub fn Diary.same(self, a: Name, b: Name) -> Bool {
  a == b or @is_joined(a, b) or Name.all.any(c => @is_joined(a, c) and @is_joined(c, b))
}

pub fn Diary.names_of(self, name: Name) -> List<Name> { @names.filter(other => @same(name, other)) }

fn Diary.reports_of(self, family: Family, name: Name) -> List<Report> {
  @reports.filter(each => each.family == family and @same(each.name, name))
}

fn Diary.rows(self, family: Family, names: [Name], year: Int) -> List<Report> {
  @reports.filter(each => each.family == family and each.year == year and names.has(each.name))
}

pub fn Diary.is_private(self, family: Family, name: Name) -> Bool {
  Name.all.any(other => @same(name, other) and @secrets.has((family, other)))
}

fn Diary.keeps_apart(self, family: Family, name: Name) -> Bool {
  reports = @reports_of(family, name)
  reports.any(a => reports.any(b => a.year == b.year and a.name != b.name))
}

pub fn Diary.may_have(self, family: Family, name: Name) -> Bool {
  if @is_private(family, name) and @reports_of(family, name).is_empty() { return true }
  names = @names_of(name)
  if not @keeps_apart(family, name) { return @may_have_under(family, names) }
  names.any(each => @may_have_under(family, [each]))
}

// Goes through the years in order: each one's harvest, and then its gifts. With `at_harvest`, it
// stops at that year's harvest.
fn Diary.may_have_under(self, family: Family, names: [Name], at_harvest: Int? = none) -> Bool {
  var has = false
  for year in 2020..=2022 {
    reports = @rows(family, names, year)
    if not reports.is_empty() { has = reports.any(each => each.tubers() > 0) }
    if at_harvest == year { break }
    for gift in @gifts {
      is_party = gift.giver == family or gift.receiver == family
      if gift.year == year and is_party and names.has(gift.name) { has = true }
    }
  }

  has
}

// What a family offered and counted of a variety this season, and has given and received since.
pub data Accounts { offered: Int, counted: Int, given: Int, received: Int }

pub fn Diary.accounts(self, family: Family, name: Name) -> Accounts {
  season = @season() else panic("there's no harvest")
  reports = @reports_of(family, name).filter(each => each.year == season)
  gifts = @gifts.filter(gift => gift.year >= season and @same(gift.name, name))
  Accounts {
    offered: reports.sum(each => each.offered),
    counted: reports.sum(each => each.tubers()),
    given: gifts.filter(gift => gift.giver == family).sum(gift => gift.tubers),
    received: gifts.filter(gift => gift.receiver == family).sum(gift => gift.tubers),
  }
}

// The first name of each variety that has any records.
pub fn Diary.varieties(self) -> List<Name> {
  recorded = @reports.map(each => each.name) + @gifts.map(gift => gift.name)
  @names.filter(name => @names_of(name)[0] == name and recorded.any(other => @same(name, other)))
}

// The tubers that the family is known to have now.
pub fn Diary.stock(self, family: Family, name: Name) -> Int {
  accounts = @accounts(family, name)
  max(accounts.counted + accounts.received - accounts.given, 0)
}

pub fn Diary.tubers(self, name: Name) -> Int { Family.all.sum(family => @stock(family, name)) }

pub fn Diary.valleys(self, name: Name) -> Set<Text> {
  holders = Family.all.filter(family => @stock(family, name) > 0)
  Set.of(holders.map(family => copy @valley(family)))
}

pub type Danger = one_valley(Text) | dwindling(since: Int, fewer: Int) | few_tubers

// Why the variety is at risk. One that nobody is known to have tubers of isn't.
pub fn Diary.dangers(self, name: Name) -> List<Danger> {
  var dangers = List<Danger>()
  if @tubers(name) == 0 { return dangers }
  if @valleys(name).keys() is [valley] { dangers.push(:one_valley(valley)) }
  if @fall(name) is some((since, fewer)) { dangers.push(:dwindling(since, fewer)) }
  if @tubers(name) < 30 { dangers.push(:few_tubers) }
  dangers
}

// Returns the latest year since which a third of the tubers have gone, and how many have.
fn Diary.fall(self, name: Name) -> (Int, Int)? {
  season = try @season()
  names = @names_of(name)
  remaining = Family.all.sum(family => @counted(family, names, season) else 0)
  for since in reverse 2020..season {
    var fewer = 0
    for family in Family.all {
      if @is_unknown(family, names, since) or @is_unknown(family, names, season) { continue }
      if not @has_seed_of(family, names, since, season) { continue }
      var fall = @fall_of(family, names, since, season), left_out = 0
      for each in names.filter(_ => @keeps_apart(family, name)) {
        part = @fall_of(family, [each], since, season)
        if part > 0 and @is_unknown(family, [each], season) {
          left_out += part
        } else if @is_unknown(family, [each], since) {
          fall -= part
        }
      }

      fewer += if fall > 0 and left_out > 0 { max(fall - left_out, 0) } else { fall }
    }

    if fewer > 0 and fewer * 2 >= remaining { return (since, fewer) }
  }

  none
}

fn Diary.gifts_between(self, names: [Name], since: Int, season: Int) -> List<Handover> {
  @gifts.filter(gift => names.has(gift.name) and since <= gift.year < season)
}

// The family counted in `since`, or a chain of gifts leads to it from one that did. With four
// families, no chain is longer than three gifts.
fn Diary.has_seed_of(
  self,
  family: Family,
  names: [Name],
  since: Int,
  season: Int,
  links: Int = 3,
) -> Bool {
  @counted(family, names, since) is not none
    or (links > 0 and @gifts_between(names, since, season).any(gift => {
      gift.receiver == family and @has_seed_of(gift.giver, names, since, season, links - 1)
    }))
}

// What the family counted in `since`, moved by the gifts before `season`, less what it counted
// then.
fn Diary.fall_of(self, family: Family, names: [Name], since: Int, season: Int) -> Int {
  gifts = @gifts_between(names, since, season)
  received = gifts.filter(gift => gift.receiver == family).sum(gift => gift.tubers)
  given = gifts.filter(gift => gift.giver == family).sum(gift => gift.tubers)
  (@counted(family, names, since) else 0)
    + received
    - given
    - (@counted(family, names, season) else 0)
}

// The family may have had some at that harvest, and didn't say how many.
fn Diary.is_unknown(self, family: Family, names: [Name], year: Int) -> Bool {
  @may_have_under(family, names, year) and @counted(family, names, year) is none
}

// Returns none if the family mentioned none of the names that year.
fn Diary.counted(self, family: Family, names: [Name], year: Int) -> Int? {
  reports = @rows(family, names, year)
  if reports.is_empty() { none } else { reports.sum(each => each.tubers()) }
}

pub fn Diary.has_reported(self, family: Family) -> Bool {
  @reports.any(each => each.family == family and @season() == each.year)
}

fn Diary.answer(self, family: Family) -> Answer {
  season = @season() else panic("there's no harvest")
  @replies.get((season, family)) else Answer { is_coming: true, room: none }
}

pub fn Diary.is_coming(self, family: Family) -> Bool { @answer(family).is_coming }

// The family is coming, and could plant one more variety after those gifts.
pub fn Diary.can_take(self, family: Family, planned: [Handover]) -> Bool {
  taken = planned.count(gift => gift.receiver == family) + @varieties().count(name => {
    accounts = @accounts(family, name)
    accounts.received > 0 and accounts.counted == 0
  })

  room = @answer(family).room else return @is_coming(family)
  @is_coming(family) and taken < room
}
