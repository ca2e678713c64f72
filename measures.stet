// Page numbers, and how wide their links are.

part proofs/measures

// This is 2^53 - 1, above which a page number wouldn't survive a trip through JSON or JavaScript.
pub const max_page = 9_007_199_254_740_991
pub const max_digits = 16

// A width fits in an i32.
pub const max_width = 2_147_483_647

// A link has its digits, up to five separators and its padding.
const max_link = (max_digits + 5 + 1) * max_width

// The widest row overflows its room, and has a link, its extra, two buttons and two spaces.
const max_row_width = max_link + 5 * max_width

// Pages are numbered from 1.
pub type Page = Int where 1 <= it <= max_page

// A width in the caller's own unit, such as pixels or terminal columns.
pub type Width = Int where 0 <= it <= max_width

// The width of a row or of part of one, which may be above any room that a caller can give.
pub type RowWidth = Int where 0 <= it <= max_row_width

// A digit has to take some room, or there would be no end to the links that fit.
pub type DigitWidth = Width where it >= 1

// The measured widths of a pager's labels.
pub data Widths {
  // The digits 0 to 9, in that order.
  digits: [DigitWidth; 10],
  // The whole gap marker.
  gap: Width,
  // The whole previous button.
  previous: Width,
  // The whole next button.
  next: Width,
  // The separator between groups of three digits, if labels are written as in 12,500.
  thousands_separator: Width = 0,
  // What a link adds to its label, on both sides together.
  padding: Width = 0,
  // No link is narrower than this, padding included.
  min_link: Width = 0,
  // How much wider the current page is than its link would be, as for brackets or bold type.
  current_extra: Width = 0,
  // The space between any two things in the row.
  spacing: Width = 0,
}

// The widths, in columns, of a row that's printed as `< 1 … 7 [8] 9 >`.
pub const terminal_widths = Widths {
  digits: [1; 10],
  current_extra: 2,
  gap: 1,
  previous: 1,
  next: 1,
  spacing: 1,
}

// Returns the width of the link to a page.
pub fn Widths.link(self, page: Page) -> Int {
  spec separators = (digit_count(page) - 1) / 3 * @thousands_separator

  claim result == max(@digits_width(page) + separators + @padding, @min_link)
  claim 1 <= result <= max_link

  max(@prefix_width(page, 0) + @padding, @min_link)
}

// Returns the room for links to the pages from `first` to `last`, or none if that's above `limit`.
pub fn Widths.room_for_run(self, first: Int, last: Int, limit: Size) -> Size? {
  spec exact = room_for_links(first, last, self)

  proved require 1 <= first <= last + 1 and last <= max_page
  claim if result is some(needed) { needed == exact and needed <= limit } else { exact > limit }

  var needed = 0
  for page in first..last + 1 {
    invariant needed == room_for_links(first, page - 1, self)

    needed += @link(page) + @spacing
    if needed > limit { return none }
  }

  needed
}

// Returns the width of the widest link to a page up to `last`.
pub fn Widths.widest_link(self, last: Page) -> Int {
  claim result == @widest_of_all_links(last)
  claim any page in 1..=last { @link(page) == result }
  claim 1 <= result <= max_link

  @link(@widest_page(last))
}

// Builds the page from its first digit to its last, since there may be too many pages to try.
fn Widths.widest_page(self, last: Page) -> Page {
  claim result <= last
  claim every page in 1..=last { @link(page) <= @link(result) }

  var widest: Prefix = 0
  for digits_left in reverse 0..max_digits {
    invariant @is_widest_below(widest, (last + 1) / 10.power(digits_left), digits_left)

    limit = (last + 1) / 10.pow(digits_left)
    proof dividing_drops_digits(last + 1, digits_left)
    if limit == 0 { continue }

    // A number is below the limit either by its earlier digits, or else by this one.
    earlier = @append_widest_digit(widest, limit)
    latest = @append_widest_digit((limit - 1) / 10, limit)
    proof one_of_two_is_widest(self, widest, earlier, latest, limit, digits_left)
    is_wider = @prefix_width(latest, digits_left) > @prefix_width(earlier, digits_left)
    widest = if is_wider { latest } else { earlier }
  }

  widest
}

// The first digits of a number, or 0 for none of them.
type Prefix = Int where 0 <= it <= max_page + 1

// Adds the widest digit that leaves the number below `limit`. A leading zero has no width.
fn Widths.append_widest_digit(self, prefix: Prefix, limit: Prefix) -> Prefix {
  proved require 10 * prefix < limit
  claim @has_widest_ending(result, prefix, limit)

  var widest = 10 * prefix
  for number in widest + 1..min(widest + 10, limit) {
    if widest == 0 or @digits[number % 10] > @digits[widest % 10] { widest = number }
  }

  widest
}

// Returns the width of a number's first digits, and of all the separators in the whole number.
fn Widths.prefix_width(self, prefix: Prefix, digits_left: Size) -> Int {
  proved require digit_count(prefix) + digits_left <= max_digits
  claim result == @width_with_separators(prefix, digits_left)
  claim digit_count(prefix) <= result <= max_link - max_width

  var width = 0, rest = prefix, count: Int = digits_left
  while rest > 0 {
    // The digits that are done and those that are left make up the whole number.
    invariant count + digit_count(rest) == digits_left + digit_count(prefix)

    // Their widths add up in the same way.
    invariant width + @digits_width(rest) == @digits_width(prefix)

    width += @digits[rest % 10]
    rest /= 10
    count += 1
  }

  width + (count - 1) / 3 * @thousands_separator
}

// The room for links to the pages from `first` to `last`, with a space after each.
pub spec fn room_for_links(first: Int, last: Int, widths: Widths) -> Int {
  claim result >= 0

  if first <= last and Page.of(last) is some(page) {
    room_for_links(first, last - 1, widths) + widths.link(page) + widths.spacing
  } else {
    0
  }
}

pub spec fn Widths.widest_of_all_links(self, last: Page) -> Int {
  claim every page in 1..=last { @link(page) <= result }
  claim any page in 1..=last { @link(page) == result }

  if last == 1 { @link(1) } else { max(@widest_of_all_links(last - 1), @link(last)) }
}

spec fn Widths.digits_width(self, number: Int) -> Int {
  claim digit_count(number) <= result <= digit_count(number) * max_width

  if number <= 0 { 0 } else { @digits_width(number / 10) + @digits[number % 10] }
}

pub spec fn digit_count(number: Int) -> Int {
  claim result >= 0

  if number <= 0 { 0 } else { digit_count(number / 10) + 1 }
}
