// Checks README.md's promise that work grows as (n + m) log (n + m), and memory as n + m, on each
// shape in shapes.tests, to place its items, to list who is where, and to replan when no booking
// has to move. `stet eval --cost` counts the work, so the machine's speed doesn't matter.

import exec
import json { Json }

// The second size is 64 times the first, so quadratic work would outgrow the promise about 40-fold.
const placing = "place_shape(each(Shape.all), each(256, 16384), each(Preference.all))"
const listing = "list_occupants(each(Shape.all), each(256, 16384), each(Preference.all))"
const replanning = "replan_shape(each(Shape.all), each(256, 16384), each(Preference.all))"

// How far a cost may outgrow its promise. One more factor of log (n + m) would make it about 1.6.
const most_growth = 1.1

// The parts of the report that are used here. `choices` are the arguments of the call.
data Report is Json { lines: List<Line> }
data Line is Json { cases: List<Case>, is_complete: Bool }

data Case is Json {
  choices: (Text, Text, Text),
  results: List<Text>,
  ending: Text,
  work: Int,
  peak_bytes: Int,
}

fn Case.size(self) -> F64 {
  (@results.first() else "").to_float() else panic("the call returned no size")
}

fn Case.work_rate(self) -> F64 { F64(@work) / (@size() * @size().ln()) }

fn Case.memory_rate(self) -> F64 { F64(@peak_bytes) / @size() }

fn measure(cases_to_run: Str) -> List<Case> {
  run = exec.run("stet eval shapes.tests --cost --json --for 5m {exec.any_argument(cases_to_run)}")
  output = run.output_if_ok() else panic("`stet eval` failed: {run.unchecked_output.utf8_lossy()}")
  [line] = json.decode<Report>(output).lines else panic("the report should have one line")
  if line.cases.is_empty() or not line.is_complete { panic("not every case was run") }
  if line.cases.first_where(case => case.ending != "finished") is some(case) {
    panic("{case.choices} didn't finish: {case.ending}")
  }

  line.cases
}

// Prints how the costs grew for each shape, and returns whether all of them kept the promise.
fn check_growth(cases_to_run: Str) -> Bool {
  Console.print(cases_to_run)
  measured = measure(cases_to_run)
  var keeps_promise = true
  for (shape, prefer), cases in measured.group_by(case => (case.choices.0, case.choices.2)) {
    [small, large] = cases else panic("{shape} should have run at two sizes")
    work = large.work_rate() / small.work_rate()
    memory = large.memory_rate() / small.memory_rate()
    is_within_promise = work <= most_growth and memory <= most_growth
    verdict = if is_within_promise { "ok" } else { "GROWS TOO FAST" }
    Console.print(
      "{shape}, {prefer}: work {work.to_fixed(2)}, memory {memory.to_fixed(2)}: {verdict}"
    )
    if not is_within_promise { keeps_promise = false }
  }

  keeps_promise
}

fn main() -> u8 {
  verdicts = [check_growth(placing), check_growth(listing), check_growth(replanning)]
  if verdicts.has(false) { 1 } else { 0 }
}
