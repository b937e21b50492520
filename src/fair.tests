// Checks the fair against the diary, after generated histories.
import ./diary { Family, Handover, Name, Season, Step }
import ./playing { play }

fn printed_gifts(book: Book, season: Season) -> List<Handover> {
  csv.rows(fair_sheet(book, season), ',')[1..].map(row => Handover {
    year: season,
    giver: Family.from_name(row[0].lower_ascii()) else panic("not a family"),
    receiver: Family.from_name(row[1].lower_ascii()) else panic("not a family"),
    name: Name.from_name(row[2]) else panic("not a name"),
    tubers: row[3].to_int() else panic("not a number"),
  })
}

test "the printed gifts respect every family's offers and privacy" (steps: List<Step>) {
  (book, diary) = play(steps)
  season = diary.season() else return
  gifts = printed_gifts(book, season)
  for gift in gifts {
    (offered, counted, given, _) = diary.accounts(gift.giver, gift.name)
    asked = gifts
      .filter(each => each.giver == gift.giver and diary.same(each.name, gift.name))
      .sum(each => each.tubers)
    expect asked + given <= offered and (asked + given) * 2 <= counted
    expect not diary.is_private(gift.giver, gift.name)
    expect not diary.is_private(gift.receiver, gift.name)
    expect not diary.may_have(gift.receiver, gift.name)
    expect diary.reports.any(each => each.family == gift.receiver and each.year == season)
  }
}

test "a variety in one valley is sent to another whenever it can be" (steps: List<Step>) {
  (book, diary) = play(steps)
  season = diary.season() else return
  for name in Name.all {
    var valleys = Set<Text>(), has_giver = false
    for family in Family.all {
      (offered, counted, given, received) = diary.accounts(family, name)
      if counted + received > given { valleys.add(diary.valley(family)) }
      can_spare = given < offered and (given + 1) * 2 <= counted
      if can_spare and not diary.is_private(family, name) { has_giver = true }
    }

    has_receiver = diary.reports.any(each => {
      each.year == season
        and not valleys.has(diary.valley(each.family))
        and not diary.may_have(each.family, name)
        and not diary.is_private(each.family, name)
    })

    if valleys.size == 1 and has_giver and has_receiver {
      expect printed_gifts(book, season)
        .any(gift => diary.same(gift.name, name) and not valleys.has(diary.valley(gift.receiver)))
    }
  }
}
