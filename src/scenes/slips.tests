// What each family brings and takes home.
import server/scenarios
import ./helpers { harvest, papa, refused, with_busy_season, with_families }

test "the fair follows the replies, and each family gets its slip" with scenarios {
  with_busy_season(() => {
    sheet =
      "family,coming,room\nHuaman,No,\nquispe,yes,1\nMamani,yes,1\nCcori,YES,1\nYupanqui,yes,0\n"
    expect papa("replies 2026 -", sheet) == """
      Recorded 5 replies for the fair after the 2026 harvest.
      No reply yet: Condori
      """
    expect papa("fair") == """
      Seed fair after the 2026 harvest: 3 gifts suggested.

      Runtu (known in only one valley)
        Condori (Pisac) gives 10 Runtu to Ccori (Ocongate, 3950 m)
          Results at 3800-3999 m: none yet
        Tip from Condori (3300 m, 2026): Store it dry.

      Puka (known in only one valley)
        Quispe (Lares) gives 10 Puka to Mamani (Pisac, 3850 m)
          Results at 3800-3999 m: 1 good, 1 fair
        Quispe (Lares) gives 4 Puka to Condori (Pisac, 3300 m)
          Results at 3200-3399 m: none yet
        Tip from Quispe (3900 m, 2026): Hill it twice.

      At risk, with no gift to suggest:
        Yana: Mamani (Pisac)

      Only families that aren't coming can spare:
        Maki: Huaman
      """
    expect papa("slips") == """
      Quispe (Lares), for the fair after the 2026 harvest
        Bring 14 Puka: 10 for Mamani (Pisac), 4 for Condori (Pisac)

      Ccori (Ocongate), for the fair after the 2026 harvest
        Take home 10 Runtu from Condori (Pisac)
          Results at 3800-3999 m: none yet
          Tip from Condori (3300 m, 2026): Store it dry.

      Condori (Pisac), for the fair after the 2026 harvest
        Bring 10 Runtu: 10 for Ccori (Ocongate)
        Take home 4 Puka from Quispe (Lares)
          Results at 3200-3399 m: none yet
          Tip from Quispe (3900 m, 2026): Hill it twice.

      Mamani (Pisac), for the fair after the 2026 harvest
        Take home 10 Puka from Quispe (Lares)
          Results at 3800-3999 m: 1 good, 1 fair
          Tip from Quispe (3900 m, 2026): Hill it twice.
      """

    changed = "family,coming,room\nHuaman,yes,1\nCondori,yes,\n"
    expect refused("replies 2026 -", changed).contains("--correct")
    expect papa("slips Huaman") == "Nothing to bring or take home."
    expect papa("replies 2026 - --correct", changed)
      == "Recorded 2 replies for the fair after the 2026 harvest."
    expect papa("slips huaman") == """
      Huaman (Lares), for the fair after the 2026 harvest
        Bring 6 Maki: 6 for Ccori (Ocongate)
        Bring 20 Puka: 10 for Mamani (Pisac), 10 for Condori (Pisac)
        Take home 10 Runtu from Condori (Pisac)
          Results at 3800-3999 m: none yet
          Tip from Condori (3300 m, 2026): Store it dry.
      """
    expect refused("replies 2025 -", "family,coming,room\nCondori,no,\n").contains("latest harvest")
  })
}

test "a slip has a line for each name to bring, and nothing that's private" with scenarios {
  with_families(() => {
    harvest(2022, """
      Quispe,Puka,12,11,good,Plant early.
      Quispe,Wila,100,10,,
      Huaman,Sunqu,30,private,frost,Our secret.
      Mamani,Ruki,0,,,
      Yupanqui,Ruki,0,,,
      """)
    _ = papa("join Puka Sunqu --by Quispe --by Huaman")
    _ = papa("join Wila Sunqu --by Quispe --by Huaman")
    expect papa("slips") == """
      Quispe (Lares), for the fair after the 2022 harvest
        Bring 10 Wila: 10 for Mamani (Pisac)
        Bring 6 Puka: 6 for Yupanqui (Ocongate)

      Yupanqui (Ocongate), for the fair after the 2022 harvest
        Take home 6 Puka from Quispe (Lares)
          Results at 4000-4199 m: none yet
          Tip from Quispe (3900 m, 2022): Plant early.

      Mamani (Pisac), for the fair after the 2022 harvest
        Take home 10 Wila from Quispe (Lares)
          Results at 3800-3999 m: 1 good
          Tip from Quispe (3900 m, 2022): Plant early.
      """
  })
}

test "slips need a harvest and a known family, and say when there are none" with scenarios {
  with_families(() => {
    for command in ["slips", "slips Quispe", "slips Apaza"] {
      expect refused(command) == refused("fair")
    }

    harvest(2022, "Quispe,Puka,40,10,,")
    expect papa("slips") == "Nothing to bring or take home."
    expect refused("slips Apaza") == `no family is called "Apaza"`
  })
}
