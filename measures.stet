// Page numbers, and how wide their links are.

// This is 2^53 - 1, above which a page number wouldn't survive a trip through JSON or JavaScript.
pub const max_page = 9_007_199_254_740_991
pub const max_digits = 16

// A width fits in an i32.
pub const max_width = 2_147_483_647

// A link has its digits, up to five separators and its padding.
const max_link = (max_digits + 5 + 1) * max_width

// Pages are numbered from 1.
pub type Page = Int where 1 <= it <= max_page

// A width in the caller's own unit, such as pixels or terminal columns.
pub type Width = Int where 0 <= it <= max_width

// A digit has to take some room, or there would be no end to the links that fit.
pub type DigitWidth = Width where it >= 1

// The measured widths of a pager's labels.
pub data Widths {
  // The digits 0 to 9, in that order.
  digits: [DigitWidth; 10],
  // The whole gap marker.
  gap: Width,
  // The whole previous button.
  previous: Width,
  // The whole next button.
  next: Width,
  // The separator between groups of three digits, if labels are written as in 12,500.
  thousands_separator: Width = 0,
  // What a link adds to its label, on both sides together.
  padding: Width = 0,
  // No link is narrower than this, padding included.
  min_link: Width = 0,
  // How much wider the current page is than its link would be, as for brackets or bold type.
  current_extra: Width = 0,
  // The space between any two things in the row.
  spacing: Width = 0,
}

// The widths, in columns, of a row that's printed as `< 1 … 7 [8] 9 >`.
pub const terminal_widths = Widths {
  digits: [1; 10],
  current_extra: 2,
  gap: 1,
  previous: 1,
  next: 1,
  spacing: 1,
}

// Returns the width of the link to a page.
pub fn Widths.link(self, page: Page) -> Int {
  claim result == @link_around(@digits_width(page), digit_count(page))
  claim 1 <= result <= max_link

  proof digits_are_limited(page)
  var width = @padding, rest: Size = page, count = 0
  while rest > 0 {
    // The digits that are done and those that are left make up the whole number.
    invariant count + digit_count(rest) == digit_count(page)

    // Their widths add up in the same way.
    invariant width + @digits_width(rest) == @padding + @digits_width(page)

    width += @digits[rest % 10]
    rest /= 10
    count += 1
  }

  max(width + (count - 1) / 3 * @thousands_separator, @min_link)
}

// Returns a width that's enough for the link to any page up to `last`. It allows for the widest
// digit in every place, so it's exact when all the digits are equally wide.
pub fn Widths.widest_link(self, last: Page) -> Int {
  claim result == @link_around(digit_count(last) * @widest_digit(), digit_count(last))
  claim 1 <= result <= max_link
  claim every page: Page {
    if page <= last { @link(page) <= result }
  }

  var widest = @digits[0]
  for width in @digits { widest = max(widest, width) }
  uniform = Widths { ..self, digits: [widest; 10] }
  prove every page: Page {
    if page <= last { @link(page) <= uniform.link(last) }
  } by {
    if page <= last { digits_are_no_wider(self, uniform, page, last) }
  }

  proof equal_digits_add_up(uniform, widest, last)
  uniform.link(last)
}

spec fn Widths.widest_digit(self) -> Int { @digits.max() else 0 }

spec fn Widths.link_around(self, digits_width: Int, digit_count: Int) -> Int {
  separators = (digit_count - 1) / 3
  max(digits_width + separators * @thousands_separator + @padding, @min_link)
}

spec fn Widths.digits_width(self, number: Int) -> Int {
  claim digit_count(number) <= result <= digit_count(number) * max_width

  if number <= 0 { 0 } else { @digits_width(number / 10) + @digits[number % 10] }
}

spec fn digit_count(number: Int) -> Int {
  claim result >= 0

  if number <= 0 { 0 } else { digit_count(number / 10) + 1 }
}

proof fn digits_are_limited(page: Page) { claim 1 <= digit_count(page) <= max_digits }

proof fn digits_are_no_wider(narrow: Widths, wide: Widths, low: Size, high: Size) {
  require low <= high,
    every a in narrow.digits {
      every b in wide.digits { a <= b }
    }

  claim narrow.digits_width(low) <= wide.digits_width(high)
    and digit_count(low) <= digit_count(high)

  if low > 0 { digits_are_no_wider(narrow, wide, low / 10, high / 10) }
}

proof fn equal_digits_add_up(widths: Widths, width: Int, number: Size) {
  require every digit in widths.digits { digit == width }
  claim widths.digits_width(number) == digit_count(number) * width

  if number > 0 { equal_digits_add_up(widths, width, number / 10) }
}
