// Payroll's CSV, which has a line for each decision.
import browser
import csv
import ../../share/terms { RateKind }
import ../../src/payroll { PayEntry }

pub fn download(entries: [PayEntry], currency: Str, name: Str) {
  Files.download(File([spreadsheet(entries, currency)], "{name}.csv"))
}

fn spreadsheet(entries: [PayEntry], currency: Str) -> Text {
  var writer = csv.Writer.for_people(',', [:words, :words])
  var headings: List<Text> = [
    "Person", "Email", "Night", "Decided", "Minutes", "Amount", "Currency",
  ]
  for kind in RateKind.all {
    headings.extend(["{kind.label} minutes", "{kind.label} amount"])
  }

  writer.write_row(headings)
  for it in entries {
    var cells: List<Text> = [
      it.person,
      it.email,
      "{it.night}",
      "{it.decided}",
      "{it.minutes}",
      "{it.amount}",
      currency,
    ]
    for kind in RateKind.all {
      part = it.parts.get(kind)
      cells.extend(["{part.minutes}", "{part.amount}"])
    }

    writer.write_row(cells)
  }

  "\u{feff}{writer.take_text()}"  // Excel needs this mark to read the names as UTF-8.
}
