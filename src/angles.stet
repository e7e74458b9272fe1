// The units in which angles are read and printed. In between, they're always in turns.
import ./degrees
import ./fraction { Fraction, equal_values_are_equal }

// A part of a turn.
pub type Angle = Fraction where it.numerator < it.denominator

pub type AngleUnit = turns | degrees

// The text gives exactly this many turns.
pub spec fn AngleUnit.spells(self, text: [u8], turns: Fraction) -> Bool {
  match self {
    :turns => turns.is_spelled_by(text)
    :degrees => degrees.spells(text, turns)
  }
}

// An angle is written as a rate is.
pub fn AngleUnit.parse(self, text: Str) -> Angle? {
  claim if result is some(angle) { @spells(text, angle) }

  match self {
    :turns => Angle.of(try fraction.parse(text))
    :degrees => Angle.of(try degrees.parse(text))
  }
}

pub fn AngleUnit.format(self, turns: Fraction) -> Text {
  claim @spells(result, turns)

  match self {
    :turns => "{turns}"
    :degrees => degrees.text(turns)
  }
}

// Printing an angle and reading it back never moves a satellite.
pub proof fn reads_back_as_no_other(unit: AngleUnit, angle: Angle) {
  claim if unit.parse(unit.format(angle)) is some(again) { again == angle }

  if unit.parse(unit.format(angle)) is some(again) { equal_values_are_equal(again, angle) }
}

// Gives "1/3 turn", "120 degrees" or "1 degree".
pub fn AngleUnit.with_noun(self, turns: Fraction) -> Text {
  amount = @format(turns)
  match self {
    :turns => "{amount} turn"
    :degrees => if amount == "1" { "1 degree" } else { "{amount} degrees" }
  }
}

// What `parse` accepts, for a refusal to say.
pub fn AngleUnit.form(self) -> Str {
  match self {
    :turns => "from 0 to under 1 turn, such as 0.25 or 1/3, with up to 18 digits in a number"
    :degrees => "from 0 to under 360 degrees, such as 22.5, and not too fine to work with exactly"
  }
}
