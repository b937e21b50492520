// Joining and splitting names.
import server/scenarios
import ./helpers { harvest, harvest_columns, papa, refused, with_families }

test "names are joined only when a grower of each confirms it" with scenarios {
  with_families(() => {
    harvest(2022, "Quispe,Puka,40,,,\nQuispe,Wila,5,,,\nHuaman,Puka,9,,,\nMamani,Wila,0,,,")
    for growers in [
      "",
      "--by Quispe",
      "--by Quispe --by quispe",
      "--by Quispe --by Condori",
      "--by Huaman --by Mamani",
    ] {
      expect refused("join Puka Wila {growers}")
        == "it takes two families to confirm that: a grower of Puka, and one of Wila"
    }

    expect refused("join Puka Wila --by Quispe --by Apaza") == `no family is called "Apaza"`
    expect refused("join Puka Puca --by Quispe --by Huaman") == `no variety is called "Puca"`
    expect refused("join Puka puka --by Quispe --by Huaman") == "those are the same name"
    expect papa("join puka wila --by quispe --by huaman") == "Now one variety: Puka = Wila"
  })
}

test "joined names count as one variety until they're split" with scenarios {
  with_families(() => {
    harvest(2022, "Quispe,Puka,40,,,\nMamani,Wila,50,,,\nHuaman,Roja,60,,,")
    apart = papa("status")
    expect apart.contains("3 at risk")

    _ = papa("join Puka Wila --by Quispe --by Mamani")
    expect papa("join Roja Wila --by Mamani --by Huaman") == "Now one variety: Puka = Wila = Roja"
    expect papa("status --all").contains("Puka = Wila = Roja     150         3        0        2")
    expect refused("split Puka Roja") == "Puka and Roja weren't joined to each other"

    _ = papa("join Puka Roja --by Quispe --by Huaman")
    expect papa("split Roja Puka")
      == "That join is undone, but others still make one variety: Puka = Wila = Roja"
    expect papa("split Wila Puka") == "Wila and Puka are two varieties again."
    _ = papa("split Roja Wila")
    expect papa("status") == apart
  })
}

test "a row that's left out is unknown, even if the family lists a joined name" with scenarios {
  with_families(() => {
    harvest(2021, "Quispe,Puka,50,,,\nQuispe,Wila,40,,,\nHuaman,Wila,5,,,")
    harvest(2022, "Quispe,Wila,0,,,\nHuaman,Wila,0,,,")
    _ = papa("join Puka Wila --by Quispe --by Huaman")
    expect papa("variety Puka").starts_with("Puka = Wila: unknown\n")

    _ = papa("harvest 2022 - --correct", "{harvest_columns}\nQuispe,Wila,40,,,")
    expect papa("variety Puka").starts_with("Puka = Wila: known only in Lares\n")

    _ = papa("harvest 2022 - --correct", "{harvest_columns}\nQuispe,Wila,0,,,\nQuispe,Puka,0,,,")
    expect papa("variety Puka").starts_with("Puka = Wila: lost\n")
  })
}

test "a joined name that was left out for a year doesn't come back as a gain" with scenarios {
  with_families(() => {
    harvest(2024, "Quispe,Yana,50,,,\nQuispe,Puka,50,,,\nMamani,Puka,80,,,")
    harvest(2025, "Quispe,Yana,50,,,\nMamani,Puka,130,,,")
    harvest(2026, "Quispe,Yana,50,,,\nQuispe,Puka,50,,,\nMamani,Puka,50,,,")
    _ = papa("join Yana Puka --by Quispe --by Mamani")
    expect papa("status --all").lines()[3]
      == "Yana = Puka     150         2        0        2  dwindling (80 fewer than in 2025)"
  })
}

test "two names that were counted as one for a year are a fall, until the other gets a row of 0"
    with scenarios {
  with_families(() => {
    both = "Quispe,Yana,50,,,\nQuispe,Puka,50,,,"
    harvest(2023, "Huaman,Puka,5,,,")
    harvest(2024, "{both}\nHuaman,Puka,0,,,")
    harvest(2025, "Quispe,Yana,100,,,")
    harvest(2026, both)
    _ = papa("join Yana Puka --by Quispe --by Huaman")
    state = "Puka = Yana: known only in Lares"
    expect papa("variety Yana").lines()[0] == "{state}, dwindling (50 fewer than in 2025)"
    harvest(2025, "Quispe,Puka,0,,,")
    expect papa("variety Yana").lines()[0] == state
  })
}
