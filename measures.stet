// Page numbers, and how wide their links are.

// This is 2^53 - 1, above which a page number wouldn't survive a trip through JSON or JavaScript.
pub const max_page = 9_007_199_254_740_991

// Pages are numbered from 1.
pub type Page = Int where 1 <= it <= max_page

// A width in the caller's own unit, such as pixels or terminal columns. It fits in an i32.
pub type Width = Int where 0 <= it <= 2_147_483_647

// A digit has to take some room, or there would be no end to the links that fit.
pub type DigitWidth = Width where it >= 1

// The measured widths of a pager's labels.
pub data Widths {
  // The digits 0 to 9, in that order.
  digits: [DigitWidth; 10],
  // The separator between groups of three digits, if labels are written as in 12,500.
  thousands_separator: Width = 0,
  // What a link adds to its label, on both sides together.
  padding: Width = 0,
  // No link is narrower than this, padding included.
  min_link: Width = 0,
  // How much wider the current page is than its link would be, as for brackets or bold type.
  current_extra: Width = 0,
  // The whole gap marker.
  gap: Width,
  // The whole previous button.
  previous: Width,
  // The whole next button.
  next: Width,
  // The space between any two things in the row.
  spacing: Width = 0,
}

// The widths, in columns, of a row that's printed as `< 1 … 7 [8] 9 >`.
pub const terminal_widths = Widths {
  digits: [1; 10],
  current_extra: 2,
  gap: 1,
  previous: 1,
  next: 1,
  spacing: 1,
}

// Returns the width of the link to a page.
pub fn Widths.link(self, page: Page) -> Int { @link_around(@digits_width(page), digit_count(page)) }

// Returns a width that's enough for the link to any page up to `last`. It allows for the widest
// digit in every place, so it's exact when all the digits are equally wide.
pub fn Widths.widest_link(self, last: Page) -> Int {
  claim every page: Page {
    if page <= last { @link(page) <= result }
  }

  count = digit_count(last)
  @link_around(count * @widest_digit(), count)
}

fn Widths.link_around(self, digits_width: Int, digit_count: Int) -> Int {
  separators = (digit_count - 1) / 3
  max(digits_width + separators * @thousands_separator + @padding, @min_link)
}

fn Widths.digits_width(self, number: Size) -> Int {
  claim 1 <= result <= digit_count(number) * @widest_digit()
  decreases number

  if number < 10 { @digits[number] } else { @digits_width(number / 10) + @digits[number % 10] }
}

fn Widths.widest_digit(self) -> DigitWidth {
  claim every width in @digits { width <= result }

  var widest = @digits[0]
  for width in @digits { widest = max(widest, width) }
  widest
}

fn digit_count(number: Size) -> Int {
  claim result >= 1
  decreases number

  if number < 10 { 1 } else { digit_count(number / 10) + 1 }
}
