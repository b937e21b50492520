// The gifts that `fair` suggests, in its list and in its sheet.
import server/scenarios
import ./helpers { gift_columns, harvest, papa, suggested, with_families, with_no_book }

test "the fair's list has gifts, results and tips, and nothing that's private" with scenarios {
  with_families(() => {
    harvest(2022, """
      Quispe,Puka,60,14,good,Plant early.
      Huaman,Sunqu,30,private,frost,Our secret.
      Mamani,Ruki,12,,,
      Condori,Yana,5,private,,
      Yupanqui,Imilla,80,20,,
      Mamani,Imilla,90,20,,
      """)
    harvest(2020, "Condori,Wila,9,,pests,Store it with muña.")
    harvest(2021, "Condori,Wila,0,,,")
    _ = papa("join Puka Sunqu --by Quispe --by Huaman")
    _ = papa("join Puka Wila --by Quispe --by Condori")
    expect papa("fair") == """
      Seed fair after the 2022 harvest: 2 gifts suggested.

      Puka = Wila (known in only one valley)
        Quispe (Lares) gives 10 Puka to Mamani (Pisac, 3850 m)
          Results at 3800-3999 m: 1 good
        Quispe (Lares) gives 4 Puka to Yupanqui (Ocongate, 4100 m)
          Results at 4000-4199 m: none yet
        Tip from Quispe (3900 m, 2022): Plant early.
        Tip from Condori (3300 m, 2020): Store it with muña.

      At risk, with no gift to suggest:
        Ruki: Mamani (Pisac)
      """
  })
}

test "a private name doesn't decide a variety's place in the fair's list" with scenarios {
  secret = each("Allqa", "Yuraq")
  with_families(() => {
    harvest(2021, "Huaman,{secret},9,private,,")
    harvest(2022, "Quispe,Wila,12,,,\nQuispe,Puka,12,,,")
    _ = papa("join {secret} Wila --by Quispe --by Huaman")
    expect papa("fair")
      .ends_with("no gift to suggest:\n  Puka: Quispe (Lares)\n  Wila: Quispe (Lares)")
  })
}

test "an offer under one name isn't used if the other is private" with scenarios {
  with_families(() => {
    harvest(2021, "Quispe,Puka,60,private,,")
    harvest(2022, "Quispe,Wila,60,20,,\nHuaman,Wila,40,,,\nMamani,Ruki,0,,,")
    expect papa("fair").contains("Quispe (Lares) gives 10 Wila")
    _ = papa("join Puka Wila --by Quispe --by Huaman")
    expect papa("fair") == """
      Seed fair after the 2022 harvest: 0 gifts suggested.

      At risk, with no gift to suggest:
        Wila: Huaman (Lares)
      """
  })
}

test "a family isn't asked for more under one name than it offered under it" with scenarios {
  with_families(() => {
    harvest(2022, """
      Quispe,Puka,12,11,,
      Quispe,Wila,100,10,,
      Huaman,Wila,5,,,
      Mamani,Ruki,0,,,
      Yupanqui,Ruki,0,,,
      """)
    _ = papa("join Puka Wila --by Quispe --by Huaman")
    expect suggested() == ["Quispe,Mamani,Wila,10", "Quispe,Yupanqui,Puka,6"]

    _ = papa("gifts 2022 -", papa("fair --csv"))
    _ = papa("split Puka Wila")
    expect papa("fair").contains("0 gifts suggested")
  })
}

test "a gift goes near the giver's plot, and not near its home" with scenarios {
  with_no_book(() => {
    _ = papa(
      "families -",
      """
        family,valley,altitude
        Quispe,Lares,3000
        Huaman,Lares,3100
        Mamani,Pisac,3050
        Ccori,Pisac,4250
        """,
    )
    _ = papa(
      "harvest 2026 -",
      """
        family,variety,tubers,offered,fared,tip,altitude
        Quispe,Puka,40,10,,,4200
        Quispe,Wila,40,private,good,Secret spot,
        Huaman,Wila,20,5,,,
        Mamani,Yana,40,,,,
        Ccori,Yana,5,,,,
        """,
    )
    expect papa("fair") == """
      Seed fair after the 2026 harvest: 2 gifts suggested.

      Puka (known in only one valley)
        Quispe (Lares) gives 10 Puka to Ccori (Pisac, 4250 m)
          Results at 4200-4399 m: none yet

      Wila (known in only one valley)
        Huaman (Lares) gives 5 Wila to Mamani (Pisac, 3050 m)
          Results at 3000-3199 m: none yet

      At risk, with no gift to suggest:
        Yana: Mamani (Pisac), Ccori (Pisac)
      """
  })
}

test "each gift of joined names goes near the plot of the name it's listed under" with scenarios {
  with_families(() => {
    _ = papa(
      "harvest 2022 -",
      """
        family,variety,tubers,offered,fared,altitude
        Quispe,Puka,40,8,,4100
        Quispe,Wila,40,9,,3300
        Huaman,Wila,5,,,
        Mamani,Ruki,0,,,
        Condori,Ruki,0,,,
        Yupanqui,Ruki,0,,,
        """,
    )
    _ = papa("join Puka Wila --by Quispe --by Huaman")
    expect suggested() == ["Quispe,Condori,Wila,9", "Quispe,Yupanqui,Puka,8"]
  })
}

test "one bad result doesn't send a gift far from the giver's plot" with scenarios {
  with_no_book(() => {
    _ = papa(
      "families -",
      """
        family,valley,altitude
        Quispe,Lares,3900
        Mamani,Pisac,3900
        Condori,Pisac,2400
        Ccori,Pisac,2700
        Apaza,Pisac,4300
        """,
    )
    _ = papa(
      "harvest 2026 -",
      """
        family,variety,tubers,offered,fared,altitude
        Quispe,Yana,100,10,pests,
        Quispe,Maki,60,10,frost,2500
        Mamani,Puka,50,,,
        Condori,Puka,50,,,
        Ccori,Puka,50,,,
        Apaza,Puka,50,,,
        """,
    )
    expect papa("fair") == """
      Seed fair after the 2026 harvest: 2 gifts suggested.

      Maki (known in only one valley)
        Quispe (Lares) gives 10 Maki to Ccori (Pisac, 2700 m)
          Results at 2600-2799 m: none yet

      Yana (known in only one valley)
        Quispe (Lares) gives 10 Yana to Mamani (Pisac, 3900 m)
          Results at 3800-3999 m: 1 pests

      At risk, with no gift to suggest:
        Puka: Apaza (Pisac), Ccori (Pisac), Condori (Pisac) and 1 more
      """
  })
}

test "every variety's first gift is planned before any second one" with scenarios {
  with_families(() => {
    _ = papa("families -", "family,valley,altitude\nApaza,Lares,3900")
    harvest(2022, """
      Mamani,Puka,40,20,,
      Mamani,Wila,50,20,,
      Quispe,Ruki,0,,,
      Huaman,Ruki,0,,,
      Apaza,Ruki,0,,,
      """)

    // These three are equally good, so they're taken in turn. The sheet still goes by variety.
    expect suggested() == [
      "Mamani,Apaza,Puka,10",
      "Mamani,Quispe,Puka,10",
      "Mamani,Huaman,Wila,10",
      "Mamani,Apaza,Wila,10",
    ]
  })
}

test "the fair's sheet can be recorded as it is" with scenarios {
  with_families(() => {
    harvest(2022, "Quispe,\"=Ñawi, puka\",60,10,,\nMamani,Ruki,0,,,")
    sheet = papa("fair --csv")
    expect sheet == "\u{feff}{gift_columns}\n" + `"Quispe","Mamani","'=Ñawi, puka","10"`
    expect papa("gifts 2022 -", sheet) == "Recorded 1 gift from the 2022 harvest."
    expect papa("fair") == "Seed fair after the 2022 harvest: 0 gifts suggested."
  })
}
