// What the three commands' reports have in common. Each is worded in a module of its own.
import printf
import ./fraction { Fraction }

pub type Notation = decimals | fractions

pub fn Notation.chance(self, chance: Fraction) -> Text {
  match self {
    :decimals => "{chance.times(Fraction(100, 1)).decimal_text()}%"
    :fractions => chance.exact_text()
  }
}

pub fn Notation.multiple(self, multiple: Fraction) -> Text {
  match self {
    :decimals => "{multiple.decimal_text()}x"
    :fractions => "{multiple.exact_text()}x"
  }
}

pub data Report {
  text: Text,
  is_goal_met: Bool,  // no promise is broken, weights were found, or every category has a plan
  aside: Text = "",   // for standard error, where `text` has to be nothing but data
}

// Names come from a file, so they could hold a line break or a terminal's escape code.
pub fn shown(name: Str) -> Text { printf.replace_control_chars(name) }

pub fn indented(lines: Str) -> Text { lines.lines().map(line => "  {line}\n").join("") }

pub fn name_line(name: Str) -> Text { "  {shown(name)}\n" }
