import csv
import test_tabs { css }
import ./helpers { choose, houses, open_town }

with test_tabs

test "the export names no district for a gap or an overlap" {
  tab = open_town("Quay, 10, 9, 10A", "[North, upper]\nQuay, 9 to 10\n[S]\nQuay, 10")
  choose(tab, "Export postal districts as CSV")
  file = tab.downloads()[0]
  expect file.name == "postal-districts.csv"
  expect csv.rows(file.text(), ',').map(row => row.join("|")) == [
    "Street|Number|District|Problem",
    "Quay|9|North, upper|",
    "Quay|10||claimed by North, upper and S",
    "Quay|10A||no district",
  ]
}

test "nothing is exported while a line can't be read" {
  tab = open_town("Quay, 1", "[N]\nQuay, 1\n[S]\nQuay 1")
  choose(tab, "Export postal districts as CSV")
  expect tab.downloads().is_empty()
  expect tab.has_text(css(".toast"), "Mend the lines that can't be read first")
}

test "a dropped file replaces the open text, which can be downloaded and undone" {
  tab = open_town("Quay, 1", "[N]\nQuay, 1")
  tab.add_file("new.txt", "text/plain", "\u{feff}[S]\r\nQuay, odd".bytes)
  tab.drop_files("Lines", ["new.txt"])
  expect houses(tab) == ["1 Quay: S"]
  tab.click("Download this text")
  expect tab.downloads().map(file => (file.name, file.text())) == [("postal.txt", "[S]\nQuay, odd")]
  tab.click("Undo")
  expect houses(tab) == ["1 Quay: N"]
}

test "30,000 addresses, one to a line, can be downloaded and opened again" {
  set_time_limit(180s)
  listed = List.filled_by(30_000, i => "{i % 50 + 1} Sir Winston Churchill Avenue {i / 50}")
  tab = open_town(listed.join("\n"), "")
  tab.click("Known addresses")
  tab.click("Download this text")
  choose(tab, "Start with nothing")
  tab.click("Replace")
  expect tab.value("Lines") == ""
  tab.add_file("backup.txt", "text/plain", tab.downloads()[0].text().bytes)
  tab.drop_files("Lines", ["backup.txt"])
  expect tab.texts(css(".headline")) == ["Assigned: 0 of 30,000 addresses."]
  expect tab.value("Lines") == listed.join("\n")
}

test "a file of 5,000,000 bytes opens and downloads whole, even if the browser can't save it" {
  set_time_limit(180s)
  (title, is_full) = each(("Postal", false), ("Service", true), ("Known addresses", false))
  largest = "# {"é".repeat(48)} \n".repeat(50_000)
  expect largest.size == 5_000_000
  tab = open_town("Quay, 1", "[N]")
  tab.set_storage_full(is_full)
  tab.click(title)
  tab.add_file("largest.txt", "text/plain", largest.bytes)
  tab.drop_files("Lines", ["largest.txt"])
  tab.click("Download this text")
  expect tab.downloads()[0].text() == largest
  expect tab.screen().contains("couldn't be saved") == is_full
}

test "a file that's too large or isn't text changes nothing" {
  tab = open_town("Quay, 1", "[N]")
  tab.add_file("photo.jpg", "image/jpeg", [0xff, 0xd8, 0xff])
  tab.add_file("huge.txt", "text/plain", "#".repeat(5_000_001).bytes)
  tab.drop_files("Lines", ["photo.jpg"])
  expect tab.is_visible("photo.jpg isn't UTF-8 text.")
  tab.drop_files("Lines", ["huge.txt"])
  expect tab.is_visible("huge.txt is over 5 MB, which is too large.")
  expect tab.value("Lines") == "[N]"
}

test "Start with nothing asks first, and the example can be brought back" {
  tab = open_town("Quay, 1", "[N]")
  for answer in ["Cancel", "Replace"] {
    expect houses(tab) == ["1 Quay: no district"]
    choose(tab, "Start with nothing")
    tab.click(answer)
  }

  expect tab.is_visible("No streets yet") and tab.value("Lines") == ""
  choose(tab, "Load the example town")
  tab.click("Replace")
  expect tab.texts(css(".headline")) == ["Assigned: 103 of 109 addresses."]
}
