// Reads legs that were typed one to a line, or copied from a spreadsheet.
import calls
import unicode
import ../share/units { Distance, Hundredths }
import ../share/race { Name, Place }

pub data PastedLeg { place: Place, distance: Distance, runner: Name? = none }

pub fn read(lines: Str) -> List<PastedLeg> {
  var legs = List<PastedLeg>()
  for index, line in lines.lines() {
    if line.is_blank() { continue }
    problem = "Line {index + 1} isn't like “Mill Creek, 5.2, Ann”. No legs were added."
    legs.push(read_line(line) else fail calls.invalid(problem, field: "lines"))
  }

  if legs.is_empty() {
    fail calls.invalid("Paste at least one leg.", field: "lines")
  }

  legs
}

fn read_line(line: Str) -> PastedLeg? {
  cells =
    line.split(if line.has('\t') { '\t' } else { ',' }).list().map(cell => Text(unicode.trim(cell)))
  if cells.size is not 2..=3 { return none }
  runner = cells.get(2) else ""

  // This is a stray comma or another column, as in "Mill Creek, 5,2 km", and not a runner.
  if not runner.is_empty() and runner[0].is_digit() { return none }

  PastedLeg {
    place: try Place.of(cells[0]),
    distance: try Distance.of(try Hundredths.read(cells[1].replace(",", "."))),
    runner: if runner.is_empty() { none } else { try Name.of(runner) },
  }
}

expect read("Mill Creek, 5.2, Ann\n\nPier,3\r\n") == [
  PastedLeg { place: "Mill Creek", distance: 5.2, runner: "Ann" },
  PastedLeg { place: "Pier", distance: 3.0 },
]

expect read("Sandy, OR\t4,75\t") == [PastedLeg { place: "Sandy, OR", distance: 4.75 }]

expect read("Route, 66, 5.2") fails _
expect read("Mill, 5,2 km") fails _

test "a line is read as it was meant, or else refused if it's unclear" (distance: Distance) {
  (place, separator) = (each("Mill", "Exchange 7", "Route, 66"), each("\t", ",", ", "))
  (point, unit, last) = (each(".", ","), each("", "km", " km"), each("", "Ann 2", "11.4", "8:30"))
  line: Text = "{place}{separator}{distance.text().replace(".", point)}{unit}"
  ending: Text = if last.is_empty() { "" } else { "{separator}{last}" }

  has_stray_comma = separator != "\t" and (point == "," or place.has(','))
  if has_stray_comma or not unit.is_empty() or last is "11.4" | "8:30" {
    expect read(line + ending) fails _
  } else {
    expect read(line + ending) == [PastedLeg { place, distance, runner: Name.of(last) }]
  }
}

test "a line that can't be read is named" {
  line = each("Pier", "Pier, far", "Pier, 0", "Pier, -3", "Pier, 5,2", "Pier, 5, Ann, Bo")
  expect read("Mill, 3\n{line}") fails e and e.message.starts_with("Line 2 ")
}
