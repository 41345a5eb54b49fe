// Presses generated keys in both the program and the model.
import ./helpers
import ./model { Branches, Desk, Lines }
import ./screens { Viewer }
import ./survey { Survey }

// A key, which may follow a search for a pole.
pub data Step { pole: u8?, key: u8 }

pub type Steps = List<Step> where it.size <= 14

pub fn survey_and_desk(branches: Branches) -> (Survey, Desk) {
  weather = model.passing_storm(false)
  var lines = Lines.new(weather.home(), branches)

  // These ratings put the loads on both sides of the threshold.
  for edit pole in lines.poles { pole.rating += 70 }
  survey = helpers.survey_under(weather, lines)
  loads = survey.ranked.map(load => {
    span = survey.grid.poles[load.span].name[1..].to_int() else panic("it's named by its number")
    (Size(span), load.percent())
  })

  (survey, Desk { lines, loads, selected: loads[0].0 })
}

// Returns the screen after the step.
pub fn take_step(edit viewer: Viewer, edit desk: Desk, step: Step) -> Text {
  if step.pole is some(pole) {
    span = 2 + pole % desk.loads.size
    desk.find(span)
    _ = viewer.press("/p{span}\r")
  }

  key = "\txorcpu[]".char_list()[step.key % 9]
  desk.press(key)
  viewer.press("{key}")
}
