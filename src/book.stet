// Everything that the secretary has recorded. Nothing that can be worked out from it is saved.
import json { Json }

pub const max_altitude = 7000         // In meters. No peak in the Andes is higher.
pub const max_tubers = 1_000_000_000  // More than any family grows, and small enough to add up.

pub type Altitude = Int where 0 <= it <= max_altitude
pub type Tubers = Int where 0 <= it <= max_tubers
pub type Year = Int where 1900 <= it <= 9999, "must be a year such as 2026"
pub type Room = Int where it >= 0

pub data Home { valley: Text, altitude: Altitude }

// How a crop fared. The cases after `poor` say what damaged it.
pub type Outcome = good | fair | poor | frost | hail | drought | disease | pests

// What one family reported about one local name, after one harvest.
pub data Harvest {
  year: Year,
  family: Text,
  tubers: Tubers,
  offered: Tubers,
  altitude: Altitude,
  fared: Outcome?,
  tip: Text?,
} where offered <= tubers

// Seed from that year's harvest which changed hands before the next planting.
pub data Gift { year: Year, giver: Text, receiver: Text, tubers: Tubers }
  where giver != receiver, tubers > 0

pub fn Gift.matches(self, year: Year, giver: Str, receiver: Str) -> Bool {
  @year == year and @giver == giver and @receiver == receiver
}

// All that's recorded under one local name.
pub data Records {
  harvests: List<Harvest> = [],
  gifts: List<Gift> = [],
  private_to: List<Text> = [],  // The families that keep it private. That lasts from year to year.
}

// A name can be left like this by a row that was forgotten. It's no variety, and so isn't lost.
pub fn Records.is_blank(self) -> Bool { @harvests.is_empty() and @gifts.is_empty() }

fn Records.mentions(self, family: Str) -> Bool {
  @harvests.any(harvest => harvest.family == family)
    or @gifts.any(gift => gift.giver == family or gift.receiver == family)
    or @private_to.has(family)
}

// Growers' word that two local names are the same potato.
pub data Join { first: Text, second: Text, confirmed_by: List<Text> }

pub fn Join.is_between(self, a: Str, b: Str) -> Bool {
  (@first == a and @second == b) or (@first == b and @second == a)
}

// A family's answer about one fair. `room` is how many new varieties it can plant, if it has a
// limit.
pub data Reply { is_coming: Bool, room: Room? }

pub type Book {
  pub readonly families: Map<Text, Home>,
  pub readonly names: Map<Text, Records> = Map(),
  pub readonly joins: List<Join> = [],
  pub readonly replies: Map<Text, Map<Year, Reply>> = Map(),  // By family, and then by harvest.
}
  // Every join is between recorded names, and more than one family confirmed it.
  claim every join in @joins {
    @names.has(join.first)
      and @names.has(join.second)
      and join.confirmed_by.any(a => join.confirmed_by.any(b => a != b))
  }

  // Harvests and gifts name only members.
  claim every _, records in @names {
    records.harvests.all(harvest => @families.has(harvest.family))
      and records.gifts.all(gift => @families.has(gift.giver) and @families.has(gift.receiver))
  }

  // Only members have replies.
  claim every family, _ in @replies { @families.has(family) }

  // Only `join` adds a join.
  claim every method except [join] {
    every join in @joins { (old @joins).has(join) }
  }

  // Each kind of record changes only by the methods that are there to change it.
  claim every method except [set_private] { same_privacy(old self, self) }
  claim every method except [set_harvest, remove_harvest] { same_harvests(old self, self) }
  claim every method except [set_gift] { same_gifts(old self, self) }
  claim every method except [set_reply, remove_family] { same_replies(old self, self) }
  claim every method except [join, split] { @joins == old @joins }
  claim every method except [set_home, remove_family] { @families == old @families }

pub Book is Json { is_saved = true }

// These are about one local name, and not the others that are joined to it.
pub spec fn Book.harvests_of(self, name: Text) -> [Harvest] {
  if @names.get(name) is some(records) { records.harvests } else { [] }
}

pub spec fn Book.gifts_of(self, name: Text) -> [Gift] {
  if @names.get(name) is some(records) { records.gifts } else { [] }
}

pub spec fn Book.row_of(self, name: Text, year: Year, family: Text) -> Harvest? {
  @harvests_of(name).first_where(each => each.year == year and each.family == family)
}

pub spec fn Book.gift_of(self, name: Text, year: Year, giver: Text, receiver: Text) -> Gift? {
  @gifts_of(name)
    .first_where(each => each.year == year and each.giver == giver and each.receiver == receiver)
}

pub spec fn Book.keeps_private(self, family: Text, name: Text) -> Bool {
  @names.get(name) is some(records) and records.private_to.has(family)
}

pub spec type RecordKind = families | harvests | gifts | replies | joins | privacy

// Every kind of record that isn't listed is as it was.
pub spec fn changes_only(was: Book, now: Book, kinds: [RecordKind]) -> Bool {
  (kinds.has(:families) or now.families == was.families)
    and (kinds.has(:harvests) or same_harvests(was, now))
    and (kinds.has(:gifts) or same_gifts(was, now))
    and (kinds.has(:replies) or same_replies(was, now))
    and (kinds.has(:joins) or now.joins == was.joins)
    and (kinds.has(:privacy) or same_privacy(was, now))
}

spec fn same_harvests(was: Book, now: Book) -> Bool {
  every name: Text { now.harvests_of(name) == was.harvests_of(name) }
}

spec fn same_gifts(was: Book, now: Book) -> Bool {
  every name: Text { now.gifts_of(name) == was.gifts_of(name) }
}

spec fn same_privacy(was: Book, now: Book) -> Bool {
  every family: Text, name: Text {
    now.keeps_private(family, name) == was.keeps_private(family, name)
  }
}

spec fn same_replies(was: Book, now: Book) -> Bool {
  every family: Text, year: Year { now.reply(family, year) == was.reply(family, year) }
}

pub fn Book.new() -> Book { Book { families: Map() } }

pub fn Book.set_home(edit self, family: Str, take home: Home) {
  claim @families.get(family) == home
  claim every other: Text {
    other == family or @families.get(other) == (old @families).get(other)
  }

  @families[family] = home
}

// Returns false, and keeps the family, if any record but a reply mentions it.
pub fn Book.remove_family(edit self, family: Str) -> Bool {
  claim if result { not @families.has(family) } else { @families == old @families }
  claim every other: Text {
    other == family or @families.get(other) == (old @families).get(other)
  }

  claim every who: Text, year: Year {
    @reply(who, year) == if result and who == family { none } else { (old self).reply(who, year) }
  }

  if @names.any((_, records) => records.mentions(family)) { return false }
  if @joins.any(join => join.confirmed_by.has(family)) { return false }
  @replies.retain((each, _) => each != family)
  @families.retain((each, _) => each != family)
  true
}

// What the family said about the fair after that year's harvest.
pub fn Book.reply(self, family: Str, year: Year) -> Reply? { (try @replies.get(family)).get(year) }

pub fn Book.set_reply(edit self, family: Str, year: Year, reply: Reply) {
  require @families.has(family)
  claim every who: Text, when: Year {
    @reply(who, when)
      == if who == family and when == year { some(reply) } else { (old self).reply(who, when) }
  }

  @replies.get_or_insert(family, Map()).put(year, reply)
}

pub fn Book.harvest(self, name: Str, year: Year, family: Str) -> read Harvest? {
  (try @names.get(name)).harvests.first_where(each => each.year == year and each.family == family)
}

pub spec fn without_row(harvests: [Harvest], year: Year, family: Text) -> [Harvest] {
  harvests.filter(each => each.year != year or each.family != family)
}

// Replaces anything that the family reported under this name for the same year.
pub fn Book.set_harvest(edit self, name: Str, take harvest: Harvest) {
  require @families.has(harvest.family)
  claim @harvests_of(name)
    == without_row((old self).harvests_of(name), harvest.year, harvest.family) + [harvest]
  claim every other: Text {
    other == name or @harvests_of(other) == (old self).harvests_of(other)
  }

  claim every what: Text, year: Year, family: Text {
    is_replaced = what == name and year == harvest.year and family == harvest.family
    @row_of(what, year, family)
      == if is_replaced { some(harvest) } else { (old self).row_of(what, year, family) }
  }

  edit records = @names.get_or_insert(name, Records {})
  records.harvests.retain(each => each.year != harvest.year or each.family != harvest.family)
  records.harvests.push(harvest)
}

// Removes the name too, unless something else is recorded about it.
pub fn Book.remove_harvest(edit self, name: Str, year: Year, family: Str) {
  require @names.has(name)
  claim @harvests_of(name) == without_row((old self).harvests_of(name), year, family)
  claim every other: Text {
    other == name or @harvests_of(other) == (old self).harvests_of(other)
  }

  edit records = @names[name]
  records.harvests.retain(each => each.year != year or each.family != family)
  if records.is_blank()
      and records.private_to.is_empty()
      and not @joins.any(join => join.first == name or join.second == name) {
    @names.retain((each, _) => each != name)
  }
}

pub fn Book.gift(self, name: Str, year: Year, giver: Str, receiver: Str) -> read Gift? {
  (try @names.get(name)).gifts.first_where(each => each.matches(year, giver, receiver))
}

// Replaces what the giver gave the receiver under this name that year. 0 tubers is no gift.
pub fn Book.set_gift(edit self, name: Str, year: Year, giver: Str, receiver: Str, tubers: Tubers) {
  require @names.has(name), @families.has(giver), @families.has(receiver), giver != receiver
  spec others = (old self).gifts_of(name)
    .filter(gift => gift.year != year or gift.giver != giver or gift.receiver != receiver)
  claim @gifts_of(name)
    == if tubers > 0 { others + [Gift { year, giver, receiver, tubers }] } else { others }
  claim every other: Text {
    other == name or @gifts_of(other) == (old self).gifts_of(other)
  }

  claim every what: Text, when: Year, from: Text, to: Text {
    @gift_of(what, when, from, to)
      == if what != name or when != year or from != giver or to != receiver {
        (old self).gift_of(what, when, from, to)
      } else if tubers > 0 {
        some(Gift { year, giver, receiver, tubers })
      } else {
        none
      }
  }

  edit gifts = @names[name].gifts
  gifts.retain(gift => not gift.matches(year, giver, receiver))
  if tubers > 0 { gifts.push(Gift { year, giver, receiver, tubers }) }
}

pub fn Book.set_private(edit self, name: Str, family: Str, is_private: Bool) {
  require @names.has(name)
  claim @names[name].private_to.has(family) == is_private
  claim every who: Text, what: Text {
    (who == family and what == name)
      or @keeps_private(who, what) == (old self).keeps_private(who, what)
  }

  edit families = @names[name].private_to
  if is_private { families.push_unique(family) } else { families.retain(each => each != family) }
}

spec fn has_grown(book: Book, family: Text, name: Text) -> Bool {
  book.names.has(name)
    and any harvest in book.names[name].harvests { harvest.family == family and harvest.tubers > 0 }
}

// Returns false if the growers haven't confirmed the join.
pub fn Book.join(edit self, join: Join) -> Bool {
  // It takes a grower of the first name, and a different family that's a grower of the second.
  claim result == any a in join.confirmed_by {
    any b in join.confirmed_by {
      a != b and has_grown(old self, a, join.first) and has_grown(old self, b, join.second)
    }
  }

  claim if result { @joins.has(join) } else { @joins == old @joins }
  claim every each in @joins { each == join or (old @joins).has(each) }
  claim every each in old @joins { @joins.has(each) }

  is_confirmed = join.confirmed_by.any(a => join.confirmed_by.any(b => {
    a != b and @is_grower(a, join.first) and @is_grower(b, join.second)
  }))

  if is_confirmed { @joins.push_unique(join) }
  is_confirmed
}

fn Book.is_grower(self, family: Str, name: Str) -> Bool {
  records = @names.get(name) else return false
  records.harvests.any(harvest => harvest.family == family and harvest.tubers > 0)
}

pub fn Book.split(edit self, a: Str, b: Str) {
  claim every join: Join {
    is_named = (join.first == a and join.second == b) or (join.first == b and join.second == a)
    @joins.has(join) == ((old @joins).has(join) and not is_named)
  }

  @joins.retain(join => not join.is_between(a, b))
}

// The year of the latest harvest, which is the one that every report is about.
pub fn Book.season(self) -> Year? {
  claim every _, records in @names {
    every harvest in records.harvests { result is some(year) and harvest.year <= year }
  }

  claim if result is some(year) {
    any _, records in @names { records.harvests.any(harvest => harvest.year == year) }
  }

  @names.filter_map((_, records) => records.harvests.map(harvest => harvest.year).max()).max()
}

pub fn Book.has_harvest(self, year: Year) -> Bool {
  claim result == any family: Text { @has_reported(family, year) }

  prove every _, records in @names {
    every harvest in records.harvests { @has_reported(harvest.family, harvest.year) }
  }

  @names.any((_, records) => records.harvests.any(harvest => harvest.year == year))
}

pub spec fn Book.has_reported(self, family: Text, year: Year) -> Bool {
  any _, records in @names { has_row(records.harvests, family, year) }
}

spec fn has_row(harvests: [Harvest], family: Text, year: Year) -> Bool {
  harvests.any(harvest => harvest.family == family and harvest.year == year)
}

// The families that reported anything for that year.
pub fn Book.reporters(self, year: Year) -> Set<Text> {
  claim every family: Text { result.has(family) == @has_reported(family, year) }

  var reporters = Set<Text>()
  for _, records in @names {
    invariant every family: Text {
      reporters.has(family)
        == any name, done in @names { not _rest.has(name) and has_row(done.harvests, family, year) }
    }

    spec earlier = reporters
    for at, harvest in records.harvests {
      invariant every family: Text {
        reporters.has(family)
          == (earlier.has(family) or has_row(records.harvests[..at], family, year))
      }

      if harvest.year == year { reporters.add(harvest.family) }
    }
  }

  reporters
}
