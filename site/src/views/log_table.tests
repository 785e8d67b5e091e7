data Reel { mill: Text, opened: Int, meters: Int }

Reel is fields.Fields

const reel = Reel { mill: "1200", opened: 125, meters: 12_500 }

test "a new column's figures reach the search just as its cells show them" {
  (opened, meters) = (time_column("opened", "Opened"), number_column("meters", "Meters"))
  expect figures_of([reel], [opened]) == ["00:05"] and figures_of([reel], [meters]) == ["12,500"]
  expect entries_of([reel], [text_column("mill", "Mill"), opened, meters])
    == [Entry { row: reel, figures: "00:05 12,500" }]
}
