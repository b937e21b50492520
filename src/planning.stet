// Plans the gifts of the whole fair, taking the varieties at risk in turn.
import ./attendance { absentees, places_taken, room_left, stays_home }
import ./book { Book, Year }
import ./disclosure { open_title }
import ./fair { Fair }
import ./stock { is_stock_of }
import ./suggestion {
  Suggestion, asked_of, gifts_per_season, next_gift, respects_each_name, respects_givers,
}
import ./survey { Survey, survey }
import ./variety { Variety, is_whole, names_linked_to, varieties }

pub data Plan { variety: Variety, survey: Survey, gifts: List<Suggestion> }

spec fn plans_for(plans: [Plan], name: Text) -> Int {
  plans.count(plan => plan.variety.names.has(name))
}

// How many tubers of the variety with this name all the plans together ask of the family.
spec fn asked_at_fair(plans: [Plan], family: Text, name: Text) -> Int {
  plans.sum(plan => if plan.variety.names.has(name) { asked_of(plan.gifts, family) } else { 0 })
}

spec fn gifts_to(plans: [Plan], family: Text) -> Int {
  plans.sum(plan => plan.gifts.count(gift => gift.receiver == family))
}

// With what it has given already, that's within the family's offer and leaves it half its count.
// It reads the book itself, and not the records that were gathered for a plan.
spec fn can_afford(book: Book, season: Year, family: Text, name: Text, asked: Int) -> Bool {
  names = names_linked_to(book, name)
  report = names
    .flat_map(each => book.harvests_of(each))
    .filter(each => each.family == family and each.year == season)
  given = names
    .flat_map(each => book.gifts_of(each))
    .filter(each => each.giver == family and each.year >= season)
  leaving = asked + given.sum(each => each.tubers)
  asked == 0
    or (leaving <= report.sum(each => each.offered)
      and leaving * 2 <= report.sum(each => each.tubers))
}

// Returns a plan for each variety that's at risk. The rarest come first, and get first choice of
// the families, but every variety has its turn at one gift before any gets a second.
pub fn plan_fair(book: Book, season: Year) -> List<Plan> {
  claim every plan in result {
    is_whole(book, plan.variety) and respects_givers(plan.gifts, plan.variety.records, season)
  }

  // That also holds under the one name that a gift is listed under.
  claim every plan in result { respects_each_name(plan.gifts, plan.variety, season) }

  // The limit holds for the whole fair, and not only for each plan.
  claim every name, _ in book.names {
    every family: Text {
      can_afford(book, season, family, name, asked_at_fair(result, family, name))
    }
  }

  // The varieties that are planned are just those at risk, each once.
  claim every variety in varieties(book) {
    is_safe = survey(variety, book.families, season).state.risks().is_empty()
    every name in variety.names {
      plans_for(result, name) == if is_safe { 0 } else { 1 }
    }
  }

  // Planning a gift moves no tubers.
  claim every plan in result { is_stock_of(plan.survey.stock, plan.variety.records, season) }

  // A family that didn't report is unknown, so it isn't down for a gift.
  claim every plan in result {
    every gift in plan.gifts { book.has_reported(gift.receiver, season) }
  }

  // Whichever of the names a family keeps private, it isn't down for a gift under another.
  claim every plan in result {
    every name in plan.variety.names {
      private_to = book.names[name].private_to
      every gift in plan.gifts {
        not private_to.has(gift.giver) and not private_to.has(gift.receiver)
      }
    }
  }

  // A family that isn't coming neither gives nor receives.
  claim every plan in result {
    every gift in plan.gifts {
      not stays_home(book, season, gift.giver) and not stays_home(book, season, gift.receiver)
    }
  }

  // A family's gifts from the whole fair fit in its room, beside the new varieties it already has.
  claim every family: Text {
    if book.reply(family, season)?.room is some(room) and gifts_to(result, family) > 0 {
      gifts_to(result, family) + places_taken(book, season, family) <= room
    }
  }

  var plans = blank_plans(book, season)
  var fair = Fair {
    season,
    homes: book.families,
    reporters: book.reporters(season),
    absent: absentees(book, season),
    room: room_left(book, season),
  }

  for round in 0..gifts_per_season { plan_round(edit plans, edit fair, round) }

  prove every name, _ in book.names {
    every family: Text {
      can_afford(book, season, family, name, asked_at_fair(plans, family, name))
    }
  } by {
    one_plan_is_affordable(book, season, plans, family, name)
  }

  plans
}

// With at most one plan for a variety, what holds of that plan holds of the whole fair.
proof fn one_plan_is_affordable(book: Book, season: Year, plans: [Plan], family: Text, name: Text) {
  require plans_for(plans, name) <= 1
  require every plan in plans {
    is_whole(book, plan.variety)
      and respects_givers(plan.gifts, plan.variety.records, season)
      and if plan.variety.names.has(name) { plan.variety.names == names_linked_to(book, name) }
  }

  claim can_afford(book, season, family, name, asked_at_fair(plans, family, name))

  if plans.first_where(plan => plan.variety.names.has(name)) is some(plan) {
    prove asked_at_fair(plans, family, name) == asked_of(plan.gifts, family)
    names = names_linked_to(book, name)
    prove plan.variety.records.harvests == names.flat_map(each => book.harvests_of(each))
    prove plan.variety.records.gifts == names.flat_map(each => book.gifts_of(each))
    prove asked_of(plan.gifts, family) == 0 or plan.gifts.any(gift => gift.giver == family)
  }
}

// What each plan promises by itself.
spec fn keeps_rules(plan: Plan, fair: Fair) -> Bool {
  respects_givers(plan.gifts, plan.variety.records, fair.season)
    and respects_each_name(plan.gifts, plan.variety, fair.season)
    and every gift in plan.gifts {
      fair.reporters.has(gift.receiver)
        and not plan.variety.records.private_to.has(gift.receiver)
        and not fair.absent.has(gift.giver)
        and not fair.absent.has(gift.receiver)
    }
}

// The plans keep the rules, and `fair` has counted their gifts, which fit in each family's room.
spec fn is_sound(plans: [Plan], fair: Fair) -> Bool {
  every plan in plans { keeps_rules(plan, fair) }
    and every family: Text {
      gifts_to(plans, family) == (fair.received.get(family) else 0)
    }
    and every family, count in fair.received { fair.has_room_for(family, count) }
}

spec fn same_varieties(was: [Plan], now: [Plan]) -> Bool {
  now.size == was.size and every i in 0..now.size {
    now[i].variety == was[i].variety and now[i].survey.stock == was[i].survey.stock
  }
}

// Gives each variety its turn at one more gift. `round` counts from 0.
fn plan_round(edit plans: List<Plan>, edit fair: Fair, round: Int) {
  proved require is_sound(plans, fair)
  claim is_sound(plans, fair) and same_varieties(old plans, plans)
  claim identical(fair, Fair { ..old fair, received: fair.received })

  for at in 0..plans.size {
    invariant is_sound(plans, fair) and same_varieties(old plans, plans)
    invariant identical(fair, Fair { ..old fair, received: fair.received })

    spec earlier = plans
    spec counted = fair.received
    edit plan = plans[at]
    if plan.gifts.size < round { continue }  // It got nothing last time, and room only shrinks.
    gift = next_gift(plan.variety, plan.survey, fair, plan.gifts) else continue
    fair.received.get_or_insert(gift.receiver, 0) += 1
    spec receiver = gift.receiver
    plan.gifts.push(gift)
    prove every family: Text {
      gifts_to(plans, family) == (fair.received.get(family) else 0)
    } by {
      prove gifts_to(earlier, family) == (counted.get(family) else 0)
      prove gifts_to(plans, family)
        == gifts_to(earlier, family) + if family == receiver { 1 } else { 0 }
    }
  }
}

// Returns the plans in their order, with no gifts yet.
fn blank_plans(book: Book, season: Year) -> List<Plan> {
  claim every plan in result { plan.gifts.is_empty() }
  claim every plan in result { is_stock_of(plan.survey.stock, plan.variety.records, season) }
  claim every variety in varieties(book) {
    is_safe = survey(variety, book.families, season).state.risks().is_empty()
    every name in variety.names {
      plans_for(result, name) == if is_safe { 0 } else { 1 }
    }
  }

  claim every name, _ in book.names { plans_for(result, name) <= 1 }
  claim every plan in result {
    is_whole(book, plan.variety)
      and every name in plan.variety.names { plan.variety.names == names_linked_to(book, name) }
  }

  var plans = varieties(book)
    .map(variety => Plan { variety, survey: survey(variety, book.families, season), gifts: [] })

  spec all = plans
  prove every name, _ in book.names { plans_for(all, name) == 1 }
  plans.retain(plan => not plan.survey.state.risks().is_empty())
  spec unsorted = plans
  prove every plan in all {
    every name in plan.variety.names {
      plans_for(unsorted, name) == if plan.survey.state.risks().is_empty() { 0 } else { 1 }
    }
  } by {
    prove plans_for(all, name) == 1
  }

  plans.sort_by(plan => (plan.survey.tubers(), open_title(book, plan.variety)))
  plans
}
