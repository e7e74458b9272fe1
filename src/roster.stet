// A fleet as a file holds it, with a line for each satellite.
import ./fraction { Fraction, Positive }

// A part of a turn.
pub type Angle = Fraction where it.numerator < it.denominator

// A satellite's number, and its node and phase at time 0.
pub data Member { number: Positive, node: Angle, phase: Angle }

pub fn Member.line(self) -> Text { "{@number} {@node} {@phase}\n" }

// An angle is written as a rate is.
pub fn parse_angle(text: Str) -> Angle? {
  claim if result is some(angle) { angle.is_spelled_by(text) }

  Angle.of(try fraction.parse(text))
}

pub const angle_form =
  "from 0 to under 1 turn, such as 0.25 or 1/3, with up to 18 digits in a number"

pub table Problem | message: Str {
  not_three_words | "expected a satellite's number, node and phase"
  bad_number      | "the satellite's number must be whole and above 0, with up to 18 digits"
  bad_node        | "the node must be {angle_form}"
  bad_phase       | "the phase must be {angle_form}"
  repeated_number | "an earlier line has the same satellite's number"
}

// Lines are counted from 1.
pub data BadLine { line: Positive, problem: Problem }
pub data NoSatellites {}

// Returns the file's satellites in order of number.
pub fn parse(text: Str) -> List<Member> {
  claim if succeeds {
    result.size > 0 and every i in 1..result.size { result[i - 1].number < result[i].number }
  }

  var members = List<Member>(), numbers = Set<Positive>()
  for index, line in text.lines() {
    invariant members.all_distinct(member => member.number)
    invariant every member in members { numbers.has(member.number) }

    words = line.cut('#').0.split_in(blanks).filter(word => not word.is_empty())
    if words.is_empty() { continue }

    member = parse_member(words) catch problem { fail BadLine { line: index + 1, problem } }
    if numbers.has(member.number) { fail BadLine { line: index + 1, problem: :repeated_number } }
    numbers.add(member.number)
    members.push(member)
  }

  if members.is_empty() { fail NoSatellites {} }
  members.sort_by(member => member.number)
  members
}

const blanks = ascii_set(" \t")

fn parse_member(words: [Str]) -> Member {
  claim if succeeds {
    words.size == 3
      and result.number == value_of_digits(words[0], 10)
      and result.node.is_spelled_by(words[1])
      and result.phase.is_spelled_by(words[2])
  }

  [number, node, phase] = words else fail Problem.not_three_words
  Member {
    number: Positive.of(number.parse_digits(10) else 0) else fail Problem.bad_number,
    node: parse_angle(node) else fail Problem.bad_node,
    phase: parse_angle(phase) else fail Problem.bad_phase,
  }
}
