// Runs the command on drawn timelines, reads its report back, and compares that with a slow model.
// The model is written from SPEC.md, and shares no code with the program.
import json
import random
import server/scenarios
import ./command { refusal, run_slip }
import ./drawn_timelines { Entry, File, draw_file, peak_use, use_at }
import ./printed_tables { NamedWaits, Row, number, read_tables, read_waits, split_list }

fn old_waits(file: File) -> NamedWaits {
  Map.of(file.activities, entry => {
    earlier_users = file.activities.filter(other => {
      other.end() <= entry.start and other.uses.any((kit, _) => entry.uses.has(kit))
    })

    (entry.name, Set.of(entry.after + earlier_users.map(other => other.name)))
  })
}

// Starts each activity at its floor, or once its waits are over, even if it's a contact.
fn pushed(file: File, waits: NamedWaits, floor: fn(Entry) -> i128) -> Map<Text, i128> {
  var starts = Map<Text, i128>(), ends = Map<Text, i128>()
  for entry in file.in_order() {
    start = max(floor(entry), waits[entry.name].map(other => ends[other]).max() else 0)
    starts[entry.name] = start
    ends[entry.name] = start + entry.duration
  }

  starts
}

// What the report should say of a delay.
fn outcome(file: File, waits: NamedWaits, late: Str, minutes: i128) -> Text {
  starts = pushed(file, waits, entry => entry.start + if entry.name == late { minutes } else { 0 })
  moved = file.in_order().filter(entry => starts[entry.name] > entry.start)
  if moved.first_where(entry => entry.fixed) is some(contact) { return "would miss {contact.name}" }
  if moved.any(entry => starts[entry.name] + entry.duration > file.horizon) {
    return "would pass the horizon"
  }

  others = moved.filter(entry => entry.name != late)
  total = others.sum(entry => starts[entry.name] - entry.start)
  match others.size {
    0 => "moves nothing else"
    1 => "moves 1 other, {total} min in all"
    else => "moves {others.size} others, {total} min in all"
  }
}

// The longest delay that fits. It's an overlong one, less what that overshoots by.
fn room_to_slip(file: File, waits: NamedWaits, late: Str) -> Int {
  too_long = file.horizon
  starts = pushed(file, waits, entry => entry.start + if entry.name == late { too_long } else { 0 })
  overshoots = file.activities.map(entry => {
    starts[entry.name] - if entry.fixed { entry.start } else { file.horizon - entry.duration }
  })

  Int(too_long - (overshoots.max() else 0))
}

fn follows(waits: NamedWaits, name: Str, earlier: Str) -> Bool {
  waits[name].any(other => other == earlier or follows(waits, other, earlier))
}

fn check_windows(file: File, waits: NamedWaits, rows: [Row]) {
  expect rows.size == file.activities.size
  earliest = pushed(file, waits, entry => if entry.fixed { entry.start } else { 0 })
  frozen = old_waits(file)
  for at, entry in file.in_order() {
    room = room_to_slip(file, waits, entry.name)
    expected: Row = [
      entry.name,
      "{entry.start}",
      "{earliest[entry.name]}",
      "{entry.start + room}",
      if entry.fixed { "fixed" } else { "{room}" },
    ]
    expect rows[at][..5] == expected
    expect waits[entry.name].has_all(Set.of(entry.after))
    expect frozen[entry.name].has_all(waits[entry.name])
  }
}

fn check_threads(file: File, waits: NamedWaits, rows: [Row]) {
  var listed = Map<Text, Int>(), given = Map<Text, Map<Text, Int>>()
  for row in rows {
    range = split_list(row[1], "-").map(end => number(end))
    expect range[0] == (listed.get(row[0]) else 0) + 1
    listed[row[0]] = range[range.size - 1]
    if row[2] == "(spare)" { continue }

    users = split_list(row[2], ">")
    for turn, user in users {
      given.get_or_insert(user, Map()).get_or_insert(row[0], 0) += listed[row[0]] - range[0] + 1
      expect turn == 0 or follows(waits, user, users[turn - 1])
    }
  }

  expect listed == file.equipment
  users = file.activities.filter(entry => not entry.uses.is_empty())
  expect given == Map.of(users, entry => (entry.name, entry.uses))
}

// The minute at which each unit of this kit is released for the contact, if it's free by its start.
fn releases(file: File, waits: NamedWaits, rows: [Row], contact: Entry, kit: Str) -> List<Int> {
  listed = file.in_order()
  before = listed[..listed.find(contact) else panic("not in the file")]
  rows.filter(row => row[0] == kit).flat_map(row => {
    range = split_list(row[1], "-").map(end => number(end))
    units = range[range.size - 1] - range[0] + 1
    users = split_list(row[2], ">")
    last = before.last_where(entry => users.has(entry.name)) else return List.filled(units, 0)
    if last.end() > contact.start { return [] }

    is_followed = contact.after.any(own => own == last.name or follows(waits, own, last.name))
    List.filled(units, if last.fixed or is_followed { 0 } else { last.end() })
  })
}

// `rows` is the table of units.
fn check_cutoffs(file: File, waits: NamedWaits, rows: [Row]) {
  for contact in file.activities.filter(entry => entry.fixed) {
    enough_at = contact.uses.map((kit, units) => {
      releases(file, waits, rows, contact, kit).sorted()[units - 1]
    })

    cutoff = enough_at.max() else 0
    for other in file.activities.filter(entry => waits[contact.name].has(entry.name)) {
      expect contact.after.has(other.name) or other.fixed or other.end() <= cutoff
    }
  }
}

fn check_totals(file: File, waits: NamedWaits, rows: [Row], column: Size) {
  expect number(rows[0][column]) == waits.values().sum(others => others.size)
  expect number(rows[1][column])
    == file.activities.sum(each => room_to_slip(file, waits, each.name))
}

// Each activity is tried at the edge of its room under the old waits, with two drawn delays, and
// with one that's as long as the day or as long as can be.
fn draw_delays(file: File, edit rng: random.Rng) -> List<(Text, Int)> {
  frozen = old_waits(file)
  file.activities.flat_map(entry => {
    room = room_to_slip(file, frozen, entry.name)
    lengths: List<Int> = [
      room,
      room + 1,
      rng.below(entry.duration * 3),
      rng.below(file.horizon),
      [file.horizon, Int.max_value()][rng.below(2)],
    ]
    lengths.map(minutes => (entry.name, minutes))
  })
}

// The two figures in "moves 2 others, 40 min in all".
fn figures(cell: Str) -> List<Int> {
  if cell == "moves nothing else" { return [0, 0] }
  cell.words().filter_map(word => word.to_int())
}

fn is_no_worse(now: Str, before: Str) -> Bool {
  if before.starts_with("would") { return true }
  now.starts_with("moves") and [0, 1].all(at => figures(now)[at] <= figures(before)[at])
}

test "every cell of the report is what the model says" (seed: Int) with scenarios {
  var rng = random.new(seed)
  file = draw_file(edit rng)
  delays = draw_delays(file, edit rng)
  options = delays.map(((name, minutes)) => "--delay {name}={minutes}").join(" ")
  run = run_slip("- {options}", input: json.encode(file))
  expect (run.exit_code, run.stderr) == (0, "")
  [windows, threads, totals, spreads] = read_tables(run.stdout) else panic("not four tables")
  waits = read_waits(windows)
  frozen = old_waits(file)

  check_windows(file, waits, windows)
  check_threads(file, waits, threads)
  check_totals(file, waits, totals, 1)
  check_totals(file, frozen, totals, 2)

  expect spreads.map(row => (row[0], number(row[1]))) == delays
  for row in spreads {
    expect row[2] == outcome(file, waits, row[0], number(row[1]))
    expect row[3] == outcome(file, frozen, row[0], number(row[1]))
    expect is_no_worse(row[2], row[3])
  }
}

test "no contact is given a wait that ends after its cutoff" (seed: Int) with scenarios {
  var rng = random.new(seed)
  var file = draw_file(edit rng)

  // Spare units and many contacts make for more choices.
  for edit entry in file.activities { entry.fixed = rng.below(3) == 0 }
  for _, edit units in file.equipment { units += rng.below(3) }
  report = run_slip("- --no-compare", input: json.encode(file)).stdout
  [windows, threads, ..] = read_tables(report) else panic("no tables")
  check_cutoffs(file, read_waits(windows), threads)
}

test "a unit too few is refused, at the first minute that needs it" (seed: Int) with scenarios {
  var rng = random.new(seed)
  var file = draw_file(edit rng)
  kit = file.equipment.keys().first_where(each => peak_use(file.activities, each) > 2) else return
  limit = peak_use(file.activities, kit) - 1
  file.equipment[kit] = limit

  first = file.in_order().first_where(entry => use_at(file.activities, kit, entry.start) > limit)
  minute = first?.start else panic("the peak is at some start")
  users = file.in_order().filter(entry => entry.uses.has(kit) and entry.is_running(minute))
  listed = users.map(entry => "\"{entry.name}\" uses {entry.uses[kit]}").join(", ")
  expect run_slip("-", input: json.encode(file))
    == refusal(1, "\"{kit}\" has {limit} units, but at minute {minute} {listed}")
}
