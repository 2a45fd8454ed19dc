import test_tabs { becomes_true, css }
import ../helpers { open_with, results }

with test_tabs

test "each file becomes a notebook that waits for its convention" {
  tab = open_with("100/60")
  tab.add_file("north.portal.csv", "text/csv", "10,20\r\n30,40\r\n".bytes)
  tab.add_file("south", "text/plain", "50/60\r70/80".bytes)
  tab.drop_files(css(".drop-zone"), ["north.portal.csv", "south"])
  expect becomes_true(5s, () => tab.texts(css("[role=tab]")) == ["Crew", "north.portal", "south"])
  expect tab.value("Readings") == "50/60\n70/80" and results(tab) == ["waiting", "waiting"]
}

test "a file that isn't text, or is huge, is turned down" {
  tab = open_with("100/60")
  tab.add_file("photo.jpg", "image/jpeg", [0xff, 0xd8, 0xff])
  tab.add_file("log.txt", "text/plain", "x".repeat(largest_file + 1).bytes)
  tab.drop_files(css(".drop-zone"), ["photo.jpg", "log.txt"])
  expect becomes_true(4s, () => tab.is_visible("“log.txt” is too large to be a notebook."))
  expect tab.is_visible(
    "“photo.jpg” isn't UTF-8 text. Try copying its readings, and pasting them in."
  )
  expect tab.texts(css("[role=tab]")) == ["Crew"]
}

test "a file of 100 kB is opened, and one with a byte more isn't" {
  tab = open_with("100/60")
  largest = "10/20 #".pad_end(100_000, 'x')
  tab.add_file("fits.txt", "text/plain", largest.bytes)
  tab.add_file("over.txt", "text/plain", "{largest}x".bytes)
  tab.drop_files(css(".drop-zone"), ["fits.txt", "over.txt"])
  expect becomes_true(4s, () => tab.is_visible("“over.txt” is too large to be a notebook."))
  expect tab.texts(css("[role=tab]")) == ["Crew", "fits"]
}
