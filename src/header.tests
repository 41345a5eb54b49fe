import io
import system { FakeDisk }
import ./helpers { findings_file, sample_survey, survey_of }
import ./screens { Viewer, frame_after, screen_after, with_findings, words_on }

with Fs, Disk, FileInfo, FileControl = FakeDisk.new()

test "the total counts each customer once, and follows the threshold" {
  expect screen_after("").contains("2 of 3 spans suspect (load ≥ 100%) · 4,320 of 4,321 customers")
  expect screen_after("]]").contains("1 of 3 spans suspect (load ≥ 110%) · 4,000 of 4,321")
  expect screen_after("[".repeat(30)).contains("3 of 3 spans suspect (load ≥ 10%) · 4,320 of 4,321")
}

test "the threshold goes up to 300%, and the total follows it all the way" {
  expect screen_after("]".repeat(19)).contains("1 of 3 spans suspect (load ≥ 195%) · 4,000 of")
  expect screen_after("]".repeat(20)).contains("0 of 3 spans suspect (load ≥ 200%) · 0 of")
  expect screen_after("]".repeat(50)).contains("(load ≥ 300%)")
}

test "totals hold the most customers that poles can have" {
  screen = words_on(
    frame_after("", survey_of("S,,0.6,125,,4294967295\nA,S,0.601,125,1,4294967295"), (120, 24))
  )
  expect screen.contains("4,294,967,295 of 8,589,934,590 customers")
}

test "with findings, the total tells who is out from who is at risk, and wraps if need be" {
  io.save("findings.csv", findings_file("A6,down"))
  var viewer = Viewer.new(sample_survey(), with_findings, (each(80, 72), 24))
  expect viewer.press("")
    .replace("\n", " ")
    .contains(
      "measured 1 down, 17 suspect (load ≥ 100%) · 6,109 out, 5,880 at risk of 24,404 customers ╭"
    )
}
