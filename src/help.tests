import system { FakeDisk }
import ./helpers { sample_survey, short_line, survey_of }
import ./screens { Viewer, end, page_down, screen_after, with_both_options, with_findings }

with Fs, Disk, FileInfo, FileControl = FakeDisk.new()

test "? opens the help, and Esc closes it" {
  expect screen_after("?").contains("step through that history")
  expect screen_after("\r?\x1b") == screen_after("\r")
}

test "the other keys do nothing while the help is open" {
  var viewer = Viewer.new(sample_survey(), with_both_options)
  first = screens.cells_of(viewer.frame_after(""))
  expect screens.cells_of(viewer.frame_after("?xp\t]/?")) == first and Fs.files.is_empty()
}

test "the help explains the findings, the work list and finding a pole" {
  page = screen_after("?") + screen_after("?{page_down}") + screen_after("?{end}")
  for part in ["--findings FILE", "o x r c", "patrol", "undo", "find a pole", "×× down", "Clears"] {
    expect page.contains(part)
  }
}

test "the help explains the sheet, and with the option, so do the key hints" {
  page = screen_after("?") + screen_after("?{page_down}")
  expect page.contains("--sheet FILE") and page.contains("e save the selected span")

  keys = each("", "\r")
  var viewer = Viewer.new(survey_of(short_line), with_findings, (100, 24))
  expect not viewer.press(keys).contains("e sheet")
  viewer = Viewer.new(survey_of(short_line), with_both_options, (100, 24))
  expect viewer.press(keys).contains(" u undo e sheet ")
}
