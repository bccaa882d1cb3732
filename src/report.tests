import ./samples { Sketch, contact, network_of, sketched, task, timeline_of }
import ./threading { make_plan }
import ./timeline { Activity }

test "each activity has its window and its waits" {
  plan =
    make_plan(timeline_of(100, [1], [task(5, 15, [1]), contact(20, 30, [1]), task(40, 50, [1])]))
  expect windows_table(plan.network) == """
    Activity  Planned  Earliest  Latest  Can slip  Waits for
    at-5            5         0      10         5
    at-20          20        20      20     fixed  at-5
    at-40          40        30      90        50  at-20

    """
}

test "units that go through the same activities share a line" {
  plan = make_plan(timeline_of(100, [6, 1], [task(5, 15, [3]), task(20, 30, [1], after: [0])]))
  expect threads_table(plan) == """
    Equipment  Unit  Used in turn by
    kit-0      1     at-5 > at-20
    kit-0      2-3   at-5
    kit-0      4-6   (spare)
    kit-1      1     (spare)

    """
}

test "each delay says what it moves, or what it runs into" {
  activities = [task(0, 10, [1]), task(10, 20, [1]), contact(30, 40, [1]), task(50, 60)]
  samples =
    [(0, 4), (1, 4), (0, 11), (3, 41)].map(((activity, minutes)) => Delay { activity, minutes })
  network = make_plan(timeline_of(100, [1], activities)).network
  expect delays_table(network.timeline, samples, [Column { heading: "New waits", network }]) == """
    Starts late  By  New waits
    at-0          4  moves 1 other, 4 min in all
    at-10         4  moves nothing else
    at-0         11  would miss at-30
    at-50        41  would pass the horizon

    """
}

test "the totals set two networks side by side" {
  timeline = timeline_of(30, [], [task(0, 10), task(10, 20)])
  loose = network_of(timeline, [[], []])
  tight = network_of(timeline, [[], [0]])
  columns = [Column { heading: "New", network: loose }, Column { heading: "Old", network: tight }]
  expect totals_table(columns) == """
    In all    New  Old
    Waits       0    1
    Can slip   30   20

    """
}

test "a unit's only user isn't mistaken for the word that marks it as spare" {
  activities = [Activity { ..task(0, 10, [1, 1]), name: "(spare)" }, task(10, 20, [0, 1])]
  plan = make_plan(timeline_of(100, [2, 1], activities))
  expect threads_table(plan) == """
    Equipment  Unit  Used in turn by
    kit-0      1     "(spare)"
    kit-0      2     (spare)
    kit-1      1     (spare) > at-10

    """
  expect windows_table(plan.network).ends_with("  (spare)\n")
}

// Names are drawn from all that has a meaning in a list.
table Piece | text: Str {
  letter    | "a"
  space     | " "
  comma     | ","
  arrow     | ">"
  quote     | "\""
  backslash | "\\"
  spare     | "(spare)"
}

// The cells of the table's last column, which has this heading.
fn last_column(table: Str, heading: Str) -> List<Text> {
  from = table.find_bytes(heading) else panic("no such column")
  table.lines()[1..].map(line => if line.size > from { "{line[from..]}" } else { "" })
}

// The first name in a list, and what follows it.
fn read_name(list: Str, separator: Str) -> (Text, Str) {
  if not list.starts_with("\"") {
    end = list.find_bytes(separator) else list.size
    return ("{list[..end]}", list[end..])
  }

  var name = "", at = 1
  while list[at] != '"' {
    if list[at] == '\\' { at += 1 }
    name.add(list[at..at + 1])
    at += 1
  }

  (name, list[at + 1..])
}

fn read_names(list: Str, separator: Str) -> List<Text> {
  if list.is_empty() { return [] }
  (name, rest) = read_name(list, separator)
  [name] + read_names(rest.trim_prefix(separator), separator)
}

test "every list of names reads back as just those names" (
  drawn: List<(Sketch, Piece, List<Piece>)>,
) {
  plain = sketched(drawn.map(each => each.0), 1)
  activities = List.filled_by(drawn.size, at => {
    name = ([drawn[at].1] + drawn[at].2.first_items(3)).map(piece => piece.text).join("")
    Activity { ..plain.activities[at], name }
  })

  plan = make_plan(Timeline(plain.horizon, plain.equipment, activities))
  waits = last_column(windows_table(plan.network), "Waits for")
  expect waits.map(cell => read_names(cell, ", "))
    == plan.network.waits.map(others => others.sorted().map(at => activities[at].name))

  users = last_column(threads_table(plan), "Used in turn by")
  expect users.map(cell => if cell == "(spare)" { List<Text>() } else { read_names(cell, " > ") })
    == plan.threads.flat_map(of_kind => {
      of_kind.map(thread => thread.activities.map(at => activities[at].name))
    })
}

test "a name is quoted for any one of the marks, even with no space beside it" {
  names: List<Text> = ["a,b", "a>b", `a"b`, `é\,`, `a\b`, "a b"]
  timeline = timeline_of(10, [], names.map(name => Activity { ..task(0, 10), name }))
  expect names_in_list(timeline, [0, 1, 2, 3, 4, 5])
    == [`"a,b"`, `"a>b"`, `"a\"b"`, `"é\\,"`, `a\b`, "a b"]
}
