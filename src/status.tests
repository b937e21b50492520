// Checks the secretary's report against the diary, after generated histories.
import ./diary { Family, Step }
import ./playing { play }

test "status joins names and declares losses just as the diary does" (steps: List<Step>) {
  (book, diary) = play(steps)
  season = diary.season() else return
  lines = status(book, season, true).lines().map(line => copy line)
  for name in diary.reports.map(each => each.name) + diary.gifts.map(gift => gift.name) {
    title = diary.names_of(name).map(other => other.name).join(" = ")
    [line] = lines.filter(each => each.starts_with("{title}  ")) else panic("not listed once")
    expect line.ends_with("lost") == not Family.all.any(family => diary.may_have(family, name))
  }
}
