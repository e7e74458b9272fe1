// A fleet as a file holds it, with a line for each satellite.
import ./fraction { Fraction, Positive }

// A satellite's number, and its node and phase at time 0, in turns.
pub data Member { number: Positive, node: Fraction, phase: Fraction }

pub fn Member.line(self) -> Text { "{@number} {@node} {@phase}\n" }
