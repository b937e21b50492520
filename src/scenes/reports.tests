// The secretary's own reports, `status` and `variety`.
import server/scenarios
import ./helpers { gifts, harvest, papa, refused, suggested, with_families }

test "status lists the varieties that need care, and who didn't report" with scenarios {
  with_families(() => {
    expect refused("status") == "no harvest is recorded yet"
    harvest(2022, """
      Quispe,Puka,40,,,
      Mamani,Puka,20,,,
      Quispe,Yana,12,,,
      Huaman,Ruki,0,,frost,
      Huaman,Imilla,80,,,
      Mamani,Imilla,90,,,
      """)
    harvest(2021, "Quispe,Puka,100,,,\nHuaman,Ruki,30,,,\nYupanqui,Suytu,8,,,\nCondori,Yana,9,,,")
    expect papa("status") == """
      After the 2022 harvest: 2 at risk, 1 unknown, 1 lost, 1 secure.

      Variety  Tubers  Families  Unknown  Valleys  State
      Yana         12         1        1        1  known only in Lares, few tubers
      Puka         60         2        0        2  dwindling (60 fewer than in 2021)
      Suytu         ?         0        1        0  unknown
      Ruki          0         0        0        0  lost

      Didn't report, so unknown: Condori, Yupanqui
      """
    expect papa("status --all").contains("Imilla      170         2        0        2  secure")
  })
}

test "seed that's passed on twice neither hides a fall nor makes one" with scenarios {
  with_families(() => {
    harvest(2024, """
      Quispe,Yana,100,10,,
      Yupanqui,Yana,20,,,
      Quispe,Wila,90,20,,
      Mamani,Puka,60,30,,
      """)
    gifts(2024, "Quispe,Mamani,Yana,10\nQuispe,Mamani,Wila,20\nMamani,Yupanqui,Puka,30")
    harvest(2025, """
      Quispe,Yana,35,,,
      Mamani,Yana,20,10,,
      Yupanqui,Yana,20,,,
      Quispe,Wila,55,,,
      Mamani,Wila,20,10,,
      Mamani,Puka,30,,,
      Yupanqui,Puka,30,15,,
      """)
    gifts(2025, "Mamani,Yupanqui,Yana,10\nMamani,Yupanqui,Wila,10\nYupanqui,Huaman,Puka,15")
    harvest(2026, """
      Quispe,Yana,35,10,,
      Mamani,Yana,10,,,
      Yupanqui,Yana,30,,,
      Quispe,Wila,45,,,
      Mamani,Wila,10,,,
      Yupanqui,Wila,0,,,
      Mamani,Puka,30,,,
      Yupanqui,Puka,15,,,
      Huaman,Puka,15,,,
      """)
    expect papa("status --all") == """
      After the 2026 harvest: 2 at risk, 0 unknown, 0 lost, 1 secure.

      Variety  Tubers  Families  Unknown  Valleys  State
      Wila         55         2        0        2  dwindling (35 fewer than in 2024)
      Yana         75         3        0        3  dwindling (45 fewer than in 2024)
      Puka         60         3        0        3  secure

      Didn't report, so unknown: Condori
      """
    expect suggested() == ["Quispe,Huaman,Yana,10"]
  })
}

test "a variety isn't lost while a family that keeps it private has never reported on it"
    with scenarios {
  with_families(() => {
    harvest(2025, "Quispe,Yana,9,,,\nMamani,Wila,8,,,")
    harvest(2026, "Quispe,Yana,0,,,\nMamani,Wila,0,,,")
    _ = papa("private Yupanqui Yana")
    _ = papa("private Mamani Wila")
    expect papa("status") == """
      After the 2026 harvest: 0 at risk, 1 unknown, 1 lost, 0 secure.

      Variety  Tubers  Families  Unknown  Valleys  State
      Yana          ?         0        1        0  unknown
      Wila          0         0        0        0  lost

      Didn't report, so unknown: Condori, Huaman, Yupanqui
      """
    expect papa("variety Yana").contains("  Yupanqui  Ocongate  unknown  private\n")

    // A row under any of the names is the family's word on the variety.
    _ = papa("join Yana Wila --by Quispe --by Mamani")
    expect papa("variety Yana").starts_with("Yana = Wila: unknown\n")
    harvest(2025, "Yupanqui,Wila,0,,,")
    expect papa("variety Yana").starts_with("Yana = Wila: lost\n")
  })
}

test "a variety's history has its harvests, results by altitude, gifts and tips" with scenarios {
  with_families(() => {
    harvest(2021, """
      Quispe,Puka,40,10,good,"Plant early, after the first rain."
      Huaman,Puka,30,private,frost,
      Condori,Wila,9,,pests,Store it with muña.
      """)
    gifts(2021, "Quispe,Mamani,Puka,10")
    _ = papa(
      "harvest 2022 -",
      """
        family,variety,tubers,offered,fared,altitude,tip
        Quispe,Puka,45,,good,4000,"Plant early, after the first rain."
        Huaman,Puka,25,,good,,
        Condori,Wila,0,,,,
        """,
    )
    _ = papa("join Puka Wila --by Quispe --by Condori")
    expect papa("variety wila") == """
      Puka = Wila: known only in Lares

      Names
        Puka = Wila, confirmed by Quispe, Condori

      Families after the 2022 harvest
        Huaman  Lares       25  private
        Quispe  Lares       45
        Mamani  Pisac  unknown

      Harvests
        Year  Family   Name  Tubers  Offered  Altitude  Fared
        2021  Condori  Wila       9        0    3300 m  pests
        2021  Huaman   Puka      30        0    3800 m  frost
        2021  Quispe   Puka      40       10    3900 m  good
        2022  Condori  Wila       0        0    3300 m
        2022  Huaman   Puka      25        0    3800 m  good
        2022  Quispe   Puka      45        0    4000 m  good

      Results by altitude
        3200-3399 m: 1 pests
        3800-3999 m: 2 good, 1 frost
        4000-4199 m: 1 good

      Gifts
        2021: Quispe gave Mamani 10 tubers

      Tips
        Quispe (4000 m, 2022): Plant early, after the first rain.
        Condori (3300 m, 2021): Store it with muña.
      """
    expect refused("variety Yana") == `no variety is called "Yana"`
  })
}
