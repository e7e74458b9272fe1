import ./fraction { Fraction }

fn lines_of(text: Str) -> Text {
  parse(text, :turns).map(member => member.line(:turns)).join("")
}

test "comments, blank lines, spacing and order don't matter" {
  expect lines_of("# number, node, phase\n31 0.5 0.8   # first\n \t\n12\t0\t0\n  27 0 2/10#")
    == "12 0 0\n27 0 1/5\n31 1/2 4/5\n"
}

test "a file from Windows is read" {
  expect lines_of("\u{feff}1 0 0\r\n\r\n2 0 1/2\r\n") == "1 0 0\n2 0 1/2\n"
}

test "a file needs a satellite" {
  expect parse(each("", "\n", "# 1 0 0\n"), :turns) fails NoSatellites {}
}

test "a bad line is named, counting those that are skipped" {
  (line, problem) = each(
    ("2 0", Problem.not_three_words),
    ("2 0 0 0", Problem.not_three_words),
    ("2,0,0", Problem.not_three_words),
    ("2 0 # 0", Problem.not_three_words),
    ("0 0 0", Problem.bad_number),
    ("-2 0 0", Problem.bad_number),
    ("2.0 0 0", Problem.bad_number),
    ("9223372036854775808 0 0", Problem.bad_number),
    ("2 1 0", Problem.bad_node),
    ("2 -0.5 0", Problem.bad_node),
    ("2 1/0 0", Problem.bad_node),
    ("2 0 3/3", Problem.bad_phase),
    ("2 0 0.1234567890123456789", Problem.bad_phase),
    ("01 0 1/2", Problem.repeated_number),
  )
  expect parse("1 0 0\n\n# comment\n{line}\n3 0 0\n", :turns) fails BadLine { line: 4, problem }
}

test "a satellite's line reads back" (number: Positive, node: (u32, u32), phase: (u32, u32)) {
  member = Member {
    number,
    node: Fraction(node.0, Int(node.0) + node.1 + 1),
    phase: Fraction(phase.0, Int(phase.0) + phase.1 + 1),
  }

  unit = each(AngleUnit.all)
  expect parse(member.line(unit), unit) == [member]
}

table LineEnd | bytes: Str {
  lf          | "\n"
  cr_lf       | "\r\n"
  cr          | "\r"
}

data DrawnLine { has_satellite: Bool, comment: List<u8>?, end: LineEnd }

// Each satellite's number is that of its line.
fn file_of(lines: [DrawnLine]) -> List<u8> {
  var file = List<u8>()
  for index, line in lines {
    if line.has_satellite { file.extend("{index + 1} 0 0") }
    if line.comment is some(comment) {
      file.extend(concat(["#", comment.filter(byte => byte is not '\r' | '\n')]))
    }

    // Without this blank, the two would be one CR LF.
    if line.end == :lf and file.ends_with("\r") { file.push(' ') }
    file.extend(line.end.bytes)
  }

  file
}

test "every satellite is read and every line counted, however they end" (lines: List<DrawnLine>) {
  text = file_of(lines).utf8_lossy()
  last = lines.size + 1
  numbers = List
    .filled_by(last, index => index + 1)
    .filter(number => number == last or lines[number - 1].has_satellite)
  expect parse("{text}{last} 0 0", :turns).map(member => Int(member.number)) == numbers
  expect parse("{text}{last} 0", :turns) fails BadLine { line: last, problem: :not_three_words }
}
