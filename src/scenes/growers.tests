// The growers that the fair's list names for a variety that gets no gift.
import server/scenarios
import ./helpers { gifts, harvest, papa, replies, with_six_families }

// The lines of a fair's list that has no gifts, and nothing to fetch.
fn grower_lines() -> List<Text> {
  lines = papa("fair").lines().map(line => copy line)
  expect lines[..3].join("\n") == """
    Seed fair after the 2026 harvest: 0 gifts suggested.

    At risk, with no gift to suggest:
    """
  copy lines[3..]
}

test "a variety with no gift has its three largest growers, and a count of the rest"
    with scenarios {
  with_six_families(() => {
    harvest(2026, """
      Mamani,Yana,7,,,
      Quispe,Runtu,2,,,
      Condori,Runtu,2,,,
      Yupanqui,Runtu,6,,,
      Quispe,Wila,3,,,
      Mamani,Wila,3,,,
      Huaman,Wila,3,,,
      Ccori,Wila,3,,,
      Quispe,Maki,4,,,
      Huaman,Maki,10,,,
      Mamani,Maki,1,,,
      Ccori,Maki,9,,,
      Condori,Maki,2,,,
      """)
    expect grower_lines() == [
      "  Yana: Mamani (Pisac)",
      "  Runtu: Yupanqui (Ocongate), Condori (Pisac), Quispe (Lares)",
      "  Wila: Ccori (Ocongate), Huaman (Lares), Mamani (Pisac) and 1 more",
      "  Maki: Huaman (Lares), Ccori (Ocongate), Quispe (Lares) and 2 more",
    ]
  })
}

test "a grower's tubers under joined names count together" with scenarios {
  with_six_families(() => {
    harvest(2026, "Quispe,Puka,5,,,\nCcori,Puka,6,,,\nQuispe,Wila,5,,,\nMamani,Wila,8,,,")
    _ = papa("join Puka Wila --by Quispe --by Mamani")
    expect grower_lines() == ["  Puka = Wila: Quispe (Lares), Mamani (Pisac), Ccori (Ocongate)"]
  })
}

test "a family that has run out, or only had some in an earlier year, is no grower" with scenarios {
  with_six_families(() => {
    harvest(2025, "Quispe,Maki,5,,,\nHuaman,Maki,3,,,\nCondori,Maki,20,,,\nCcori,Maki,20,,,")
    harvest(2026, "Quispe,Maki,9,,,\nHuaman,Maki,0,,,\nCcori,Yana,40,,,")
    expect grower_lines() == ["  Maki: Quispe (Lares)", "  Yana: Ccori (Ocongate)"]
  })
}

test "the gifts recorded since the latest harvest count toward a grower's tubers" with scenarios {
  with_six_families(() => {
    harvest(2025, "Quispe,Maki,12,,,\nHuaman,Maki,3,,,")
    gifts(2025, "Quispe,Mamani,Maki,5")
    harvest(2026, "Quispe,Maki,12,,,\nHuaman,Maki,3,,,\nMamani,Maki,6,,,")
    gifts(2026, "Quispe,Yupanqui,Maki,7\nHuaman,Yupanqui,Maki,3")
    expect grower_lines() == ["  Maki: Yupanqui (Ocongate), Mamani (Pisac), Quispe (Lares)"]
  })
}

test "a grower is named whether or not it's coming, or has offered any" with scenarios {
  with_six_families(() => {
    harvest(2026, """
      Huaman,Yana,9,,,
      Mamani,Yana,4,,,
      Huaman,Maki,18,6,,
      Quispe,Puka,20,8,,
      Quispe,Runtu,24,5,,
      Ccori,Runtu,1,,,
      """)
    replies(2026, "Huaman,no,\nMamani,yes,1\nCcori,yes,0")
    expect papa("fair") == """
      Seed fair after the 2026 harvest: 1 gift suggested.

      Puka (known in only one valley, few tubers)
        Quispe (Lares) gives 8 Puka to Mamani (Pisac, 3850 m)
          Results at 3800-3999 m: none yet

      At risk, with no gift to suggest:
        Yana: Huaman (Lares), Mamani (Pisac)
        Runtu: Quispe (Lares), Ccori (Ocongate)

      Only families that aren't coming can spare:
        Maki: Huaman
      """
    expect papa("slips") == """
      Quispe (Lares), for the fair after the 2026 harvest
        Bring 8 Puka: 8 for Mamani (Pisac)

      Mamani (Pisac), for the fair after the 2026 harvest
        Take home 8 Puka from Quispe (Lares)
          Results at 3800-3999 m: none yet
      """
  })
}

test "the list has no part for growers when no variety is at risk" with scenarios {
  with_six_families(() => {
    harvest(2026, "Quispe,Puka,40,,,\nMamani,Puka,40,,,")
    expect papa("fair") == "Seed fair after the 2026 harvest: 0 gifts suggested."
  })
}

test "a family that keeps a variety private is neither named nor counted" with scenarios {
  with_six_families(() => {
    harvest(2026, """
      Quispe,Sunqu,9,private,,
      Huaman,Maki,4,,,
      Mamani,Maki,3,,,
      Condori,Maki,2,,,
      Ccori,Maki,1,,,
      Yupanqui,Yana,5,private,,
      """)
    _ = papa("join Maki Sunqu --by Huaman --by Quispe")
    expect grower_lines() == ["  Maki: Huaman (Lares), Mamani (Pisac), Condori (Pisac) and 1 more"]

    _ = papa("private Mamani Maki")
    expect grower_lines() == ["  Maki: Huaman (Lares), Condori (Pisac), Ccori (Ocongate)"]

    _ = papa("share Quispe Sunqu")
    expect grower_lines()
      == ["  Sunqu = Maki: Quispe (Lares), Huaman (Lares), Condori (Pisac) and 1 more"]
  })
}
