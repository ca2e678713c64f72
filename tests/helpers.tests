// The pagers, widths and generated values that several files of tests use.

import pagelinks { Pager, Total, Width, Widths, terminal_widths }

// Returns a pager for a terminal, with reading rows and dead buttons kept.
pub fn in_columns(total: Total = :exactly(5000), room: Width = 30) -> Pager {
  Pager { total, widths: terminal_widths, room }
}

pub const readme_pixels = Widths {
  digits: [8; 10],
  gap: 14,
  previous: 60,
  next: 40,
  padding: 12,
  spacing: 4,
}

// A font whose digits differ in width, and whose current page is bold.
pub const proportional_pixels = Widths {
  ..readme_pixels,
  digits: [9, 5, 8, 8, 10, 8, 8, 7, 9, 8],
  current_extra: 2,
}

// Generated widths are kept small, so that links, markers and rooms often tie.
pub type OneToSix = Int where 1 <= it <= 6

// Returns the terminal's widths with generated digits.
pub fn with_digits(drawn: [Int]) -> Widths {
  var widths = terminal_widths
  for digit, width in drawn { widths.digits[digit] = width }
  widths
}
