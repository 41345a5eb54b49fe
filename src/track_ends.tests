import ./helpers { sample_rows, sample_survey, short_line, survey_of }
import ./model { Branches, Lines, Place }
import ./screens { end, frame_after, warning_on }

test "the sample's track brings a warning if it's cut off near the lines" {
  (first, last, words, suspects, customers) = each(
    (1, 11, none, 18, "11,989"),
    (1, 3, none, 0, "0"),
    (1, 4, some("ends 298 km"), 0, "0"),
    (1, 6, some("ends 54 km"), 0, "0"),
    (7, 11, some("starts 1 km"), 2, "1,773"),
    (6, 7, some("starts 54 km and ends 1 km"), 18, "11,989"),
  )
  survey = sample_survey(sample_rows("track.csv")[first - 1..last])
  for keys in ["", "m", "\r"] {
    frame = frame_after(keys, survey)
    expect warning_on(frame)
      == words.map(ends => "Track {ends} from the lines: winds may be too low")
    expect frame.text().contains("\n{suspects} of 175 spans suspect (load ≥ 100%) · {customers} of")
  }
}

type Km = Int where 0 <= it <= 700

// A place that's a little over or under `km` from one of the poles.
data Offset { pole: u8, km: Km, is_over: Bool, bearing: u16 }

fn Offset.place(self, lines: Lines) -> Place {
  km = F64(@km) + if @is_over { 0.3 } else { -0.3 }
  model.sail(lines.poles[@pole % lines.poles.size].place, km, F64(@bearing))
}

test "there's a warning exactly when a track starts or ends within 300 km of a pole" (
  branches: Branches,
  lone_source: Offset,
  ends: [Offset; 2],
  extra: (u8, u8),
) {
  middle = (-17.0, 180.0)
  var lines = Lines.new(middle, branches)
  lines.poles.push(model.Pole {
    place: lone_source.place(lines),
    feeder: none,
    rating: 0,
    customers: 0,
  })

  // The storm passes right over the lines, which is no reason for a warning.
  (first, last) = (ends[0].place(lines), ends[1].place(lines))
  var reports = ""
  for day, center in [first, middle, last] {
    reports.add("2026-11-0{day + 1} 00:00,{center.0},{center.1},200,20\n")
  }

  survey = survey_of(lines.rows(), reports)
  size = (80 + Int(extra.0) % 30, 24 + Int(extra.1) % 10)
  for keys in ["", "m", "\r", "\r{end}m"] {
    expect warning_on(frame_after(keys, survey, size)) == lines.warning(first, last)
  }
}

test "a track's distance is compared with 300 km before it's rounded, and a lone source counts" {
  // These are 299.9 km and 300.1 km from T.
  (near, far) = ("12.697", "12.699")
  (first, last, words) = each<(Str, Str, Str?)>(
    (far, far, none),
    (near, far, some("starts 300 km")),
    (far, near, some("ends 300 km")),
    (near, near, some("starts 300 km and ends 300 km")),
    (far, "10", some("ends 0 km")),
  )
  reports = "2026-11-03 00:00,{first},125,200,20\n2026-11-03 06:00,{last},125,200,20"
  expect warning_on(frame_after("", survey_of("{short_line}\nT,,10,125,,0", reports)))
    == words.map(ends => "Track {ends} from the lines: winds may be too low")
}
