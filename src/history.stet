// The wind on one span through the storm, at the spot where its crosswind was strongest.
import ./storm { Storm, Wind }
import ./survey { Crossing }
import ./track { Period }

// Returns the track without the legs at its start and end that brought the span no wind. If none
// of them brought any, it's the whole track.
pub fn windy_period(typhoon: Storm, crossing: Crossing) -> Period {
  reports = typhoon.track.reports
  legs = List.filled_by(reports.size - 1, i => Period {
    start: reports[i].time,
    end: reports[i + 1].time,
  })

  windy = legs.filter(leg => { typhoon.peak(crossing.site, :speed, leg).kmh > 0.0 })

  (some(first), some(last)) = (windy.first(), windy.last()) else return typhoon.track.period()
  Period { start: first.start, end: last.end }
}

// One bar of a chart. It has the peaks of its period, so that no gust falls between two bars.
pub data Bar { period: Period, strongest: Wind, most_across: Wind }

pub fn bars(typhoon: Storm, crossing: Crossing, whole: Period, count: Size) -> List<Bar> {
  require count > 0

  width = (whole.end - whole.start) / count
  List.filled_by(count, index => {
    start = whole.start + width * index
    period = Period { start, end: if index == count - 1 { whole.end } else { start + width } }
    Bar {
      period,
      strongest: typhoon.peak(crossing.site, :speed, period),
      most_across: typhoon.peak(crossing.site, :across(crossing.axis), period),
    }
  })
}
