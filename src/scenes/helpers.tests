// The tests in this folder run the real main on a simulated machine, with these helpers.
import server/scenarios { read_file, run_command }
import /src/main

pub const families = """
  family,valley,altitude
  Quispe,Lares,3900
  Huaman,Lares,3800
  Mamani,Pisac,3850
  Condori,Pisac,3300
  Yupanqui,Ocongate,4100
  """

pub const harvest_columns = "family,variety,tubers,offered,fared,tip"
pub const gift_columns = "from,to,variety,tubers"
pub const reply_columns = "family,coming,room"

// Why any kind of sheet is refused for a stray quote.
pub const line_break = "a cell has a line break in it, or a quote that isn't closed on its line"

// Runs a command that has to succeed, and returns what it prints.
pub fn papa(arguments: Str, input: Str = "") -> Text {
  outcome = run_command(arguments, input: input)
  expect (outcome.exit_code, outcome.stderr) == (0, "")
  outcome.stdout.trim_suffix("\n")
}

// Runs a command that has to be refused and leave the book alone, and returns the reason.
pub fn refused(arguments: Str, input: [u8] = []) -> Text {
  before = read_file("potatoes.json")
  outcome = run_command(arguments, input: input)
  expect (outcome.exit_code, outcome.stdout) == (1, "")
  expect read_file("potatoes.json") == before
  outcome.stderr.trim_prefix("papa: ").trim_suffix("\n")
}

pub fn harvest(year: Int, rows: Str) { _ = papa("harvest {year} -", "{harvest_columns}\n{rows}") }

pub fn gifts(year: Int, rows: Str) { _ = papa("gifts {year} -", "{gift_columns}\n{rows}") }

pub fn replies(year: Int, rows: Str) { _ = papa("replies {year} -", "{reply_columns}\n{rows}") }

// The rows of the fair's sheet.
pub fn suggested() -> List<Text> { papa("fair --csv").lines()[1..].map(line => copy line) }

// Runs a test's commands on a machine that has no book yet.
pub fn with_no_book(scene: fn()) { scenarios.run(main.main, autostart: false, scene) }

// Runs a test's commands on a machine whose book has the five families.
pub fn with_families(scene: fn()) {
  with_no_book(() => {
    _ = papa("families -", families)
    scene()
  })
}

// Like with_families, with Ccori as a sixth.
pub fn with_six_families(scene: fn()) {
  with_families(() => {
    _ = papa("families -", "family,valley,altitude\nCcori,Ocongate,3950")
    scene()
  })
}

// Like with_six_families, after a 2026 harvest with offers, tips, a private variety and two gifts.
pub fn with_busy_season(scene: fn()) {
  with_six_families(() => {
    harvest(2025, "Condori,Runtu,40,,good,\nYupanqui,Runtu,10,private,good,Secret spot")
    harvest(2026, """
      Condori,Runtu,40,20,fair,Store it dry.
      Yupanqui,Runtu,0,,frost,
      Quispe,Puka,60,14,good,Hill it twice.
      Huaman,Puka,80,30,fair,
      Huaman,Maki,18,6,good,
      Mamani,Yana,20,,good,
      Mamani,Suytu,40,10,good,
      Ccori,Suytu,100,,good,
      Yupanqui,Suytu,50,10,good,
      """)
    gifts(2026, "Mamani,Quispe,Suytu,5\nYupanqui,Ccori,Suytu,5")
    scene()
  })
}
