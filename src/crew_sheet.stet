// The sheet of spans that's handed to a crew, and the file that it's saved in.
import io
import printf
import extra/tui
import ./geo
import ./network { Network }
import ./ranking { Load }
import ./status { Status }
import ./survey { Survey }

pub const most_spans = 10

const paper_columns = 72
const indent = "    "

pub fn text(survey: Survey, loads: [Load], status_of: fn(Load) -> Status) -> Text {
  var page = "Spans for a crew\nESTIMATE: every wind is estimated, none is measured\n"
  if survey.warning is some(warning) { page.add("{warning}\n") }
  for index, load in loads {
    page.add("\n{entry(survey, index + 1, load, status_of(load))}\n")
  }

  page + "\nThe total counts each customer once.\n{total(survey.grid, loads)}\n"
}

// Four lines for each span let ten of them fit on one page.
fn entry(survey: Survey, number: Int, load: Load, status: Status) -> Text {
  [
    heading(survey, number, load),
    "Estimated crosswind {load.crosswind_kmh} km/h, rated {load.rating_kmh}, "
      + "load {load.percent()}%",
    "Status: {status.name}, with {load.customers_beyond.with_noun("customer")} beyond it",
    "Crew found: ".pad_end(paper_columns - indent.size, '_'),
  ].join("\n{indent}")
}

fn heading(survey: Survey, number: Int, load: Load) -> Text {
  (near, far) = survey.ends(load)
  parts = [
    "{number}. ".pad_start(indent.size) + "From {printf.replace_control_chars(near.name)}",
    "to {printf.replace_control_chars(far.name)}",
    "at {geo.coordinates(far.place)}",
  ]

  line = parts.join(" ")
  if tui.display_width(line) <= paper_columns { line } else { parts.join("\n{indent}") }
}

fn total(grid: Network, loads: [Load]) -> Text {
  customers = customers_beyond(grid, loads).with_noun("customer")
  "{loads.size.with_noun("span")}, {customers} beyond {if loads.size == 1 { "it" } else { "them" }}"
}

// In the ranking, one span may lie beyond another, so their own numbers can't be added up.
fn customers_beyond(grid: Network, loads: [Load]) -> Int {
  // Each customer beyond any of the spans counts once, and nobody else does.
  claim result == range_list(0, grid.poles.size).sum(pole => {
    if is_beyond_some(grid, pole, loads) { Int(grid.poles[pole].customers) } else { 0 }
  })

  // So a crew is never told of more customers than there are.
  claim 0 <= result <= grid.poles.sum(pole => Int(pole.customers))

  var is_listed = List.filled(grid.poles.size, false)
  for load in loads { is_listed[load.span] = true }
  prove every pole in 0..grid.poles.size {
    network.is_beyond_any(grid.poles, pole, is_listed) == is_beyond_some(grid, pole, loads)
  }

  grid.customers_beyond_any(is_listed)
}

spec fn is_beyond_some(grid: Network, pole: Int, loads: [Load]) -> Bool {
  any load in loads { network.is_beyond(grid.poles, pole, load.span) }
}

// `inputs` are the program's other files, which a sheet mustn't replace.
pub data Destination { path: Path, inputs: List<Path> }

pub type IsAnInput {}

pub fn Destination.save(self, page: Str) {
  // The sheet is only ever written by one call that replaces the whole file.
  claim never uses files except [files.read, io.save]
  claim before io.save(_, contents, _) { contents == page.bytes }
  claim if succeeds { io.save returned _ }

  for input in @inputs {
    if leads_to(@path, input) { fail IsAnInput {} }
  }

  io.save(@path, page)
}

fn leads_to(path: Path, input: Path) -> Bool {
  // The findings may have no file yet, and only `is_within` compares paths that lead to nothing.
  (io.is_same_file(path, input) or io.is_within(path, input)) catch error {
    // An input is out of reach if it came through a pipe, or if its folder has gone since.
    if error.reason is :denied | :not_folder { false } else { fail error }
  }
}
