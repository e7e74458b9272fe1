// A fleet as a file holds it, with a line for each satellite.
import ./angles { Angle, AngleUnit }
import ./fraction { Positive }

// A satellite's number, and its node and phase at time 0.
pub data Member { number: Positive, node: Angle, phase: Angle }

pub fn Member.line(self, unit: AngleUnit) -> Text {
  "{@number} {unit.format(@node)} {unit.format(@phase)}\n"
}

pub type Problem = not_three_words | bad_number | bad_node | bad_phase | repeated_number

// Lines are counted from 1.
pub data BadLine { line: Positive, problem: Problem }
pub data NoSatellites {}

// Returns the file's satellites in order of number.
pub fn parse(text: Str, unit: AngleUnit) -> List<Member> {
  claim if succeeds {
    result.size > 0 and every i in 1..result.size { result[i - 1].number < result[i].number }
  }

  // No line is skipped unless it's blank or a comment.
  claim if succeeds {
    every line in with_lf_ends(text).lines() { is_read(line, unit, result) }
  }

  unified = with_lf_ends(text)
  lines = unified.lines()
  var members = List<Member>(), numbers = Set<Positive>()
  for index, line in lines {
    invariant every earlier in lines[..index] { is_read(earlier, unit, members) }
    invariant members.all_distinct(member => member.number)
    invariant every member in members { numbers.has(member.number) }

    words = words_in(line)
    if words.is_empty() { continue }

    member = parse_member(words, unit) catch problem { fail BadLine { line: index + 1, problem } }
    if numbers.has(member.number) { fail BadLine { line: index + 1, problem: :repeated_number } }
    numbers.add(member.number)
    members.push(member)
  }

  if members.is_empty() { fail NoSatellites {} }
  members.sort_by(member => member.number)
  members
}

// LF, CR LF and a bare CR each end one line.
fn with_lf_ends(text: Str) -> Text { text.replace("\r\n", "\n").replace("\r", "\n") }

const blanks = ascii_set(" \t")

fn words_in(line: Str) -> List<Str> {
  line.cut('#').0.split_in(blanks).filter(word => not word.is_empty())
}

spec fn is_read(line: Str, unit: AngleUnit, members: [Member]) -> Bool {
  words_in(line).is_empty() or any member in members { is_spelled(member, words_in(line), unit) }
}

spec fn is_spelled(member: Member, words: [Str], unit: AngleUnit) -> Bool {
  words.size == 3
    and member.number == value_of_digits(words[0], 10)
    and unit.spells(words[1], member.node)
    and unit.spells(words[2], member.phase)
}

fn parse_member(words: [Str], unit: AngleUnit) -> Member {
  claim if succeeds { is_spelled(result, words, unit) }

  [number, node, phase] = words else fail Problem.not_three_words
  Member {
    number: Positive.of(number.parse_digits(10) else 0) else fail Problem.bad_number,
    node: unit.parse(node) else fail Problem.bad_node,
    phase: unit.parse(phase) else fail Problem.bad_phase,
  }
}
