// The sample facility: three boxes, their grids, and ten days of work by made-up people.
import ../share/findings { Finding }
import ../share/layouts { Slot }
import ../share/texts { Label, SavedNote }
import ./records { GridBox }

pub const boxes: List<(Text, GridBox)> = [
  ("A", GridBox { kind: :tray_24, name: "Resin sections", location: "Cabinet 1, top drawer" }),
  ("B", GridBox { kind: :tray_12, name: "Negative stains", location: "Desiccator 2" }),
  ("C", GridBox { kind: :cryo_4, name: "Frozen grids", location: "Dewar 1, cane 3" }),
]

const priya = "Priya Nair"
const tomas = "Tomás Ferreira"
const wen = "Wen Li"
const oskar = "Oskar Lind"
const helen = "Helen Okafor"

pub data Stock { by: Text, slot: Slot, label: Label }

fn stock(by: Str, box: Str, number: Int, specimen: Str, preparation: Str) -> Stock {
  Stock { by, slot: Slot { box, number }, label: Label { specimen, preparation } }
}

const section = "70 nm section, Cu 200 mesh"
const stain = "2% uranyl acetate, carbon film"
const frozen = "Plunge-frozen, holey carbon"

// They're registered in this order, so the first is G-001.
pub const grids: List<Stock> = [
  stock(wen, "A", 1, "Arabidopsis leaf", section),
  stock(wen, "A", 2, "Arabidopsis root tip", section),
  stock(oskar, "A", 3, "Zebrafish retina, 5 days", section),
  stock(oskar, "A", 4, "Zebrafish muscle, 5 days", section),
  stock(priya, "A", 5, "Mouse liver, control", section),
  stock(priya, "A", 6, "Mouse liver, fasted", section),
  stock(priya, "A", 7, "Mouse heart, left ventricle", section),
  stock(tomas, "A", 9, "Rat sciatic nerve", section),
  stock(tomas, "A", 10, "Mouse kidney, cortex", section),
  stock(tomas, "A", 11, "Mouse lung, alveoli", section),
  stock(oskar, "A", 13, "HeLa cells in mitosis", "90 nm section, Formvar slot"),
  stock(wen, "A", 16, "Chlamydomonas flagella", section),
  stock(helen, "A", 24, "Cross-grating standard", "2,160 lines/mm, for calibration"),
  stock(oskar, "B", 1, "Bacteriophage T4", stain),
  stock(oskar, "B", 2, "Tobacco mosaic virus", stain),
  stock(wen, "B", 3, "Amyloid-β fibrils, 24 h", stain),
  stock(wen, "B", 4, "Amyloid-β fibrils, 72 h", stain),
  stock(tomas, "B", 6, "Urinary exosomes", stain),
  stock(wen, "C", 1, "Apoferritin", frozen),
  stock(wen, "C", 2, "70S ribosome", frozen),
  stock(wen, "C", 3, "GroEL", frozen),
]

pub type Act =
  | takes(grid: Int)
  | puts(grid: Int, box: Text, slot: Int)
  | notes(grid: Int, note: SavedNote)
  | doubts(grid: Int, reason: SavedNote)
  | inspects(doubt: Int, grid: Int, finding: Finding)
  | clears(doubt: Int, note: SavedNote)

// How long ago each thing was done, by whom, in order.
pub const diary: List<(Duration, Text, Act)> = [
  // A false alarm, last week.
  (170h, wen, :takes(16)),
  (169h + 50m, wen, :takes(17)),
  (168h + 30m, wen, :puts(16, "B", 3)),
  (168h + 25m, wen, :puts(17, "B", 4)),
  (168h, wen, :doubts(16, "These fibrils look too long for 24 hours. Did I swap my two grids?")),
  (146h, helen, :takes(17)),
  (145h + 20m, helen, :puts(17, "B", 4)),
  (145h + 15m, helen, :inspects(1, 17, :right)),
  (145h, helen, :clears(1, "G-017 has the dense mats of a 72-hour sample, so there was no swap.")),

  // An ordinary day.
  (98h, priya, :takes(5)),
  (97h + 30m, oskar, :takes(3)),
  (96h + 40m, priya, :notes(5, "Good hepatocytes, with plenty of glycogen.")),
  (96h + 30m, priya, :puts(5, "A", 5)),
  (95h, oskar, :puts(3, "A", 3)),

  // The tangle, yesterday. Priya took the kidney over from Tomás while she had both livers out, and
  // it changed places with her control. The heart and the root tip only just missed that outing.
  (28h, wen, :takes(20)),
  (27h + 30m, priya, :takes(7)),
  (27h + 10m, oskar, :takes(14)),
  (26h + 35m, priya, :puts(7, "A", 7)),
  (26h + 30m, priya, :takes(5)),
  (26h + 5m, oskar, :puts(14, "B", 1)),
  (25h + 55m, tomas, :takes(9)),
  (25h + 20m, priya, :takes(6)),
  (25h, priya, :takes(9)),
  (24h + 55m, priya, :notes(9, "Tomás had to leave, so this is on my filter paper for now.")),
  (24h + 30m, priya, :puts(6, "A", 6)),
  (23h + 40m, priya, :puts(9, "A", 5)),
  (23h + 35m, priya, :puts(5, "A", 10)),
  (23h + 30m, wen, :takes(2)),
  (22h + 45m, wen, :puts(2, "A", 2)),

  // Today.
  (3h, priya, :doubts(5, "Yesterday's last images of my liver control show a brush border.")),
  (40m, oskar, :takes(11)),
]
