// Keeping a variety private, and sharing it again.
import server/scenarios
import ./helpers { harvest, harvest_columns, papa, with_families }

test "a name that looks the same is as private, however it was typed" with scenarios {
  lookalike = each("Q′ello", "Q＇ello", "Q'ello\u{200b}", "Q'e\u{ad}llo")
  with_families(() => {
    harvest(2021, "Quispe,Q'ello,40,private,,")
    harvest(2022, "Quispe,{lookalike},40,10,,\nMamani,Ruki,0,,,")
    expect papa("fair") == "Seed fair after the 2022 harvest: 0 gifts suggested."
  })
}

test "a variety stays private, under all its names, until the family shares it" with scenarios {
  with_families(() => {
    harvest(2021, "Quispe,Puka,40,Private,,\nMamani,Wila,50,,,")
    _ = papa("join Puka Wila --by Quispe --by Mamani")
    sheet = "{harvest_columns}\nQuispe,Wila,40,10,,"
    recorded = "Recorded 1 row for 2022."
    waiting = "{recorded}\nQuispe keeps Puka = Wila private, so its offer waits for `papa share`."
    expect papa("harvest 2022 -", sheet) == waiting

    expect papa("share quispe wila")
      == "Quispe still keeps Puka = Wila private, until it also shares: Puka"
    expect papa("harvest 2022 -", sheet) == waiting

    expect papa("share quispe puka") == "Quispe doesn't keep Puka = Wila private."
    expect papa("harvest 2022 -", sheet) == recorded

    expect papa("private Quispe Puka") == "Quispe keeps Puka = Wila private."
    _ = papa("split Puka Wila")
    expect papa("harvest 2022 -", sheet) == waiting.replace("Puka = ", "")
  })
}

test "sharing one name during a mistaken join leaves the other private" with scenarios {
  with_families(() => {
    harvest(2026, """
      Quispe,Puka,40,10,,
      Quispe,Wila,40,private,good,Secret spot
      Huaman,Wila,20,5,,
      Mamani,Yana,40,,,
      """)
    apart = papa("fair")
    expect apart.contains("gives 5 Wila") and not apart.contains("Secret spot")

    _ = papa("join Puka Wila --by Quispe --by Huaman")
    expect papa("share Quispe Puka")
      == "Quispe still keeps Puka = Wila private, until it also shares: Wila"
    expect not papa("fair").contains("Quispe")
    expect papa("split Puka Wila") == "Puka and Wila are two varieties again."
    expect papa("fair") == apart
  })
}

test "`private` covers every name, and each has to be shared" with scenarios {
  with_families(() => {
    harvest(2022, "Quispe,Yana,40,,,\nMamani,Wila,50,,,\nHuaman,Puka,60,,,")
    _ = papa("join Puka Wila --by Huaman --by Mamani")
    _ = papa("join Wila Yana --by Mamani --by Quispe")
    _ = papa("private Quispe Puka")
    waiting = "Quispe still keeps Yana = Wila = Puka private, until it also shares:"
    expect papa("share Quispe Wila") == "{waiting} Yana, Puka"
    expect papa("share Quispe Yana") == "{waiting} Puka"
    expect papa("share Quispe Puka") == "Quispe doesn't keep Yana = Wila = Puka private."
  })
}

test "an old sheet that makes a variety private again says which offer it stops" with scenarios {
  with_families(() => {
    harvest(2021, "Quispe,Puka,40,private,,")
    _ = papa("share Quispe Puka")
    harvest(2022, "Quispe,Puka,40,10,,")
    expect papa("harvest 2021 -", "{harvest_columns}\nQuispe,Puka,40,private,,\nHuaman,Puka,5,,,")
      == "Recorded 2 rows for 2021.\nQuispe keeps Puka private, so its offer waits for `papa share`."
  })
}

test "`private` in a sheet covers all of a variety's names, even after a split" with scenarios {
  with_families(() => {
    harvest(2022, "Quispe,Wila,40,10,,\nHuaman,Puka,40,,,\nMamani,Ruki,0,,,")
    _ = papa("join Puka Wila --by Quispe --by Huaman")
    harvest(2022, "Quispe,Puka,5,private,,")
    _ = papa("split Puka Wila")
    expect papa("fair") == """
      Seed fair after the 2022 harvest: 0 gifts suggested.

      At risk, with no gift to suggest:
        Puka: Huaman (Lares)
      """
  })
}
