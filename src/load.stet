// Reads CSV files, and summarizes them.
import csv
import io
import ./summary { Catalog, Summary }

pub data BadTable { file: Text, problem: Text }

// Summarizes each NAME.csv in the folder as the table NAME.
pub fn read_folder(folder: Path) -> Catalog {
  var catalog = Catalog()
  for file in io.list_names(folder) {
    name = file.strip_suffix(".csv") else continue
    catalog[name] = summarize(io.read_text("{folder}/{file}")) catch e {
      fail BadTable { file, problem: "{e}" }
    }
  }

  catalog
}

pub fn summarize(text: Str) -> Summary {
  var reader = csv.named_reader(text, ','), rows = 0
  while reader.next() { rows += 1 }

  Summary { rows }
}
