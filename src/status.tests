// Checks the secretary's report against the diary, after generated histories.
import ./diary { Family, Name, Step, play }

test "status joins names and declares losses just as the diary does" (steps: List<Step>) {
  (book, diary) = play(steps)
  lines = status(book, 2022, true).lines().map(line => copy line)
  for name in Name.all {
    title = Name.all.filter(other => diary.same(name, other)).map(other => other.name).join(" = ")
    [line] = lines.filter(each => each.starts_with("{title}  ")) else panic("not listed once")
    expect line.ends_with("lost") == not Family.all.any(family => diary.may_have(family, name))
  }
}
