// A slow, plain model to compare the program with. It uses a navigator's formulas on latitudes and
// longitudes, and none of the program's code.

// A latitude and a longitude. These and all bearings are in degrees.
pub type Place = (F64, F64)

// Returns the distance from one place to another in km, and its bearing.
pub fn course(from: Place, to: Place) -> (F64, F64) {
  (a, b, turn) = (from.0.to_radians(), to.0.to_radians(), (to.1 - from.1).to_radians())
  haversine = ((b - a) / 2.0).sin().powi(2) + a.cos() * b.cos() * (turn / 2.0).sin().powi(2)
  bearing = (turn.sin() * b.cos()).atan2(a.cos() * b.sin() - a.sin() * b.cos() * turn.cos())
  (2.0 * haversine.sqrt().asin() * 6371.0, bearing.to_degrees())
}

pub fn sail(from: Place, km: F64, degrees: F64) -> Place {
  (a, angle, bearing) = (from.0.to_radians(), km / 6371.0, degrees.to_radians())
  b = (a.sin() * angle.cos() + a.cos() * angle.sin() * bearing.cos()).asin()
  turn = (bearing.sin() * angle.sin() * a.cos()).atan2(angle.cos() - a.sin() * b.sin())
  (b.to_degrees(), from.1 + turn.to_degrees())
}

pub data Wind { kmh: F64, toward: F64 }

pub fn Wind.across(self, bearing: F64) -> F64 {
  @kmh * (@toward - bearing).to_radians().sin().abs()
}

pub type Tenths = Int where -15 <= it <= 15
pub type Percent = Int where 0 <= it <= 100
pub data Report { north: Tenths, east: Tenths, kmh: u8, size: Percent }

// A storm near a place on the date line. Its reports are an hour apart.
pub data Weather { reports: [Report; 3], percents: [Percent; 4], is_southern: Bool }

const table_radii = [0.0, 0.5, 1.0, 3.0, 8.0]

// Every half minute of the track, in hours from its start.
pub const half_minutes: List<F64> = List.filled_by(241, step => F64(step) / 120.0)

pub fn Weather.home(self) -> Place {
  (if @is_southern { -25.0 } else { 25.0 }, 180.0)
}

fn Weather.center(self, report: Report) -> Place {
  (@home().0 + F64(report.north) / 10.0, @home().1 + F64(report.east) / 10.0 + 0.003)
}

pub fn Weather.track_rows(self) -> Text {
  var rows = ""
  for hour, report in @reports {
    (north, east) = @center(report)
    rows.add("2026-11-03 0{hour}:00,{north},{east},{report.kmh},{report.size + 5}\n")
  }

  rows
}

pub fn Weather.table_rows(self) -> Text {
  List.filled_by(4, i => "{table_radii[i + 1]},{@percents[i]}").join("\n")
}

pub fn Weather.wind(self, place: Place, hours: F64) -> Wind {
  (leg, part) = if hours < 1.0 { (0, hours) } else { (1, hours - 1.0) }
  (from, to) = (@reports[leg], @reports[leg + 1])
  (length, way) = course(@center(from), @center(to))
  (km, bearing) = course(place, sail(@center(from), length * part, way))
  radii = km / (F64(from.size) * (1.0 - part) + F64(to.size) * part + 5.0)

  var percent = 0.0
  for i in 0..4 {
    if not (table_radii[i] <= radii <= table_radii[i + 1]) { continue }
    outward = (radii - table_radii[i]) / (table_radii[i + 1] - table_radii[i])
    inner = if i == 0 { 0.0 } else { F64(@percents[i - 1]) }
    percent = inner * (1.0 - outward) + F64(@percents[i]) * outward
  }

  Wind {
    kmh: (F64(from.kmh) * (1.0 - part) + F64(to.kmh) * part) * percent / 100.0,
    toward: bearing + if @is_southern { -70.0 } else { 70.0 },
  }
}
