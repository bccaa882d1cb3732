// Runs the command on drawn days, reads its forecast back, and compares that with a slow model. The
// model is written from the rules in README.md, and shares no code with the program.
import json { Json }
import random
import server/scenarios { CommandResult }
import ./command { run_forecast, run_slip }
import ./drawn_timelines { Entry, File, draw_file, use_at }
import ./printed_tables { NamedWaits, Row, number, read_tables, read_waits, split_list }

data Day is Json { now: Int, activities: List<News> }

data News is Json {
  name: Text,
  started: Int? = none,
  ended: Int? = none,
  duration: Int? = none,
  not_before: Int? = none,
  cancelled: Bool? = none,
}

data Line { entry: Entry, state: Text, start: Int, end: Int, held_by: Text?, late_by: Int = 0 }

fn Line.never_runs(self) -> Bool { @state == "missed" or @state == "cancelled" }

// What the activity's `after` names, looking through any that are cancelled.
fn after_left(file: File, cancelled: Set<Text>, name: Str) -> List<Text> {
  entry = file.activities.first_where(each => each.name == name) else panic("not in the file")
  entry.after.flat_map(other => {
    if cancelled.has(other) { after_left(file, cancelled, other) } else { [other] }
  })
}

// The waits in a forecast, from the tables of the timeline's own report. None is for a cancelled
// activity.
fn waits_left(file: File, report: [List<Row>], cancelled: Set<Text>) -> NamedWaits {
  var waits = read_waits(report[0])
  if cancelled.is_empty() { return waits }

  for name, edit others in waits {
    others.retain(other => not cancelled.has(other))
    others.extend(after_left(file, cancelled, name))
  }

  for row in report[1] {
    users = split_list(row[2], ">").filter(user => not cancelled.has(user))
    for turn in 1..users.size { waits[users[turn]].add(users[turn - 1]) }
  }

  waits
}

// The lines so far, in the usual order.
data Model { horizon: Int, waits: NamedWaits, lines: Map<Text, Line> = Map() }

fn Model.has_wait(self, name: Str, other: Str) -> Bool {
  @waits[name].any(wait => {
    if @lines[wait].state == "missed" { @has_wait(wait, other) } else { wait == other }
  })
}

fn Model.waits_of(self, name: Str) -> List<Line> {
  @lines.values().filter(line => @has_wait(name, line.entry.name))
}

fn Model.add(edit self, entry: Entry, news: News, now: Int) {
  if news.cancelled == true {
    @lines[entry.name] = Line { entry, state: "cancelled", start: 0, end: 0, held_by: none }
    return
  }

  duration = news.duration else entry.duration
  if news.started is some(start) {
    end = if entry.fixed { entry.end() } else { news.ended else max(start + duration, now + 1) }
    is_done = if entry.fixed { now >= end } else { news.ended is not none }
    state = if is_done { "done" } else { "running" }
    @lines[entry.name] = Line { entry, state, start, end, held_by: none }
    return
  }

  floor = max(max(entry.start, now), news.not_before else 0)
  waits = @waits_of(entry.name)
  start = max(floor, waits.map(line => line.end).max() else 0)
  held_by = waits.first_where(line => line.end == start and start > floor)?.entry.name
  @lines[entry.name] = if entry.fixed and start > entry.start {
    late_by = start - entry.start
    Line { entry, state: "missed", start: entry.start, end: entry.end(), held_by, late_by }
  } else {
    Line { entry, state: "waiting", start, end: start + duration, held_by }
  }
}

fn Model.latest_end(self, name: Str) -> Int {
  followers =
    @lines.values().filter(line => not line.never_runs() and @has_wait(line.entry.name, name))
  latest_starts = followers.map(line => {
    if line.entry.fixed {
      line.start
    } else {
      @latest_end(line.entry.name) - (line.end - line.start)
    }
  })

  min(@horizon, latest_starts.min() else @horizon)
}

fn Model.source(self, name: Str) -> Text {
  if @lines[name].held_by is some(wait) { @source(wait) } else { name }
}

// The two tables, without their headings or blank cells.
fn Model.tables(self) -> List<List<Row>> {
  var forecast = List<Row>(), trouble = List<Row>()
  for name, line in @lines {
    if line.state == "cancelled" {
      forecast.push([name, line.state, "{line.entry.start}"])
      continue
    }

    var row: Row = [name, line.state, "{line.entry.start}", "{line.start}", "{line.end}"]
    if line.entry.fixed {
      row.push("fixed")
    } else if line.state != "done" {
      row.push("{@latest_end(name) - line.end}")
    }

    if line.held_by is some(wait) { row.push(wait) }
    forecast.push(row)

    if line.state == "missed" {
      trouble.push([name, "missed", "{line.late_by}", @source(name)])
    }

    if line.end > @horizon {
      trouble.push([name, "past the horizon", "{line.end - @horizon}", @source(name)])
    }
  }

  [forecast, trouble]
}

// A minute up to `limit`. It's often one at which something is planned, so that there are ties.
fn draw_minute(file: File, limit: Int, edit rng: random.Rng) -> Int {
  planned =
    file.activities.flat_map(entry => [entry.start, entry.end()]).filter(each => each <= limit)
  if rng.below(4) > 0 and rng.choice(planned) is some(minute) {
    minute
  } else {
    rng.below(limit + 1)
  }
}

fn draw_news(file: File, entry: Entry, now: Int, has_started: Bool, edit rng: random.Rng) -> News {
  var news = News { name: entry.name }
  if entry.fixed {
    if has_started and entry.start <= now { news.started = entry.start }
    if has_started and entry.end() <= now and rng.below(2) == 0 { news.ended = entry.end() }
    return news
  }

  if rng.below(3) == 0 {
    news.duration = max(draw_minute(file, file.horizon / 2, edit rng), 1)
  }

  if rng.below(6) == 0 {
    news.not_before = draw_minute(file, file.horizon + 5, edit rng)
  }

  if has_started {
    start = draw_minute(file, now, edit rng)
    news.started = start
    if start < now and rng.below(4) > 0 {
      news.ended = max(draw_minute(file, now, edit rng), start + 1)
    }
  }

  news
}

// A day, its model, and each message that could refuse it. Now and then something starts too soon.
fn draw_day(
  file: File,
  report: [List<Row>],
  may_cancel: Bool,
  edit rng: random.Rng,
) -> (Day, Model, List<Text>) {
  now = draw_minute(file, (file.horizon + 5) / (1 + rng.below(4)), edit rng)
  names = file.activities.map(entry => entry.name)
  cancelled = Set.of(names.filter(_ => may_cancel and rng.below(4) == 0))
  waits = waits_left(file, report, cancelled)
  var day = Day { now, activities: [] }, model = Model { horizon: file.horizon, waits }
  var refusals = List<Text>()
  for entry in file.in_order() {
    undone = model.waits_of(entry.name).filter(line => line.state != "done")
    has_started = if undone.is_empty() { rng.below(4) > 0 } else { rng.below(60) == 0 }
    is_cancelled = cancelled.has(entry.name)
    var news = draw_news(file, entry, now, has_started and not is_cancelled, edit rng)
    if is_cancelled or rng.below(8) == 0 { news.cancelled = is_cancelled }
    if news != (News { name: entry.name }) or rng.below(2) == 0 { day.activities.push(news) }
    model.add(entry, news, now)

    if news.started is none { continue }
    for line in undone {
      problem = "has started, but waits for \"{line.entry.name}\", which isn't done"
      refusals.push("slip: --progress: \"{entry.name}\" {problem}\n")
    }
  }

  rng.shuffle(edit day.activities)
  (day, model, refusals)
}

// Contacts are common, so that missed ones often wait for one another.
fn draw_mission(edit rng: random.Rng) -> File {
  var file = draw_file(edit rng)
  for edit entry in file.activities { entry.fixed = entry.fixed or rng.below(4) == 0 }
  file
}

// The tables of the timeline's own report.
fn report_of(file: File) -> List<List<Row>> {
  read_tables(run_slip("- --no-compare", input: json.encode(file)).stdout)
}

fn forecast_of(file: File, day: Day) -> CommandResult {
  run_forecast(json.encode(file), json.encode(day))
}

fn check_limits(file: File, now: Int, rows: [Row]) {
  var in_use = List<Entry>()
  for at, entry in file.in_order() {
    if rows[at][1] == "missed" or rows[at][1] == "cancelled" { continue }
    (start, end) = (number(rows[at][3]), number(rows[at][4]))
    in_use.push(Entry { ..entry, start, duration: end - start })
  }

  for kit, units in file.equipment {
    expect in_use.all(entry => use_at(in_use, kit, max(entry.start, now)) <= units)
  }
}

test "every cell of a forecast is what the model says" (seed: Int) with scenarios {
  var rng = random.new(seed)
  file = draw_mission(edit rng)
  report = report_of(file)
  for round in 0..10 {
    (day, model, refusals) = draw_day(file, report, may_cancel: round >= 5, edit rng)
    run = forecast_of(file, day)
    if not refusals.is_empty() {
      expect (run.exit_code, run.stdout) == (1, "")
      expect refusals.has(run.stderr)
      continue
    }

    expected = model.tables()
    expect read_tables(run.stdout) == expected
    expect (run.exit_code, run.stderr) == (if expected[1].is_empty() { 0 } else { 4 }, "")
    check_limits(file, day.now, read_tables(run.stdout)[0])
  }
}

fn Day.cancelling(self, name: Str) -> Day {
  var news = @activities.first_where(each => each.name == name) else News { name }
  news.cancelled = true
  Day { now: @now, activities: @activities.filter(each => each.name != name) + [news] }
}

// This doesn't use the model, so it would notice a harmful rule that the model shares.
fn check_no_worse(before: CommandResult, revised: CommandResult) {
  expect revised.exit_code == 0 or (revised.exit_code, before.exit_code) == (4, 4)
  (was, now) = (read_tables(before.stdout), read_tables(revised.stdout))
  for at, row in now[0] {
    if row[1] == "cancelled" {
      expect not now[0].any(other => other.get(6) == row[0])
      expect not now[1].any(other => other[0] == row[0] or other[3] == row[0])
      continue
    }

    expect row[1] == was[0][at][1] or (was[0][at][1] == "missed" and row[1] == "waiting")
    expect number(row[3]) <= number(was[0][at][3]) and number(row[4]) <= number(was[0][at][4])
  }

  for row in now[1] {
    expect was[1].any(other => other[..2] == row[..2] and number(row[2]) <= number(other[2]))
  }
}

test "cancelling one more activity harms nothing else" (seed: Int) with scenarios {
  var rng = random.new(seed)
  file = draw_mission(edit rng)
  report = report_of(file)
  (day, model, refusals) = draw_day(file, report, rng.below(2) == 0, edit rng)
  if not refusals.is_empty() { return }

  before = forecast_of(file, day)
  for name, line in model.lines {
    if line.state == "waiting" or line.state == "missed" {
      check_no_worse(before, forecast_of(file, day.cancelling(name)))
    }
  }
}

test "with nothing reported at minute 0, the forecast is the report's" (seed: Int) with scenarios {
  var rng = random.new(seed)
  file = draw_mission(edit rng)
  report = report_of(file)
  run = forecast_of(file, Day { now: 0, activities: [] })
  [forecast, []] = read_tables(run.stdout) else panic("there's trouble")
  expect (run.exit_code, forecast.size) == (0, report[0].size)
  for at, entry in file.in_order() {
    start = "{entry.start}"
    expected: Row = [entry.name, "waiting", start, start, "{entry.end()}", report[0][at][4]]
    expect forecast[at] == expected
  }
}
