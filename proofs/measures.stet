// Lemmas for the claims in measures.stet, and terms for its helpers' claims.

part of measures

spec fn Widths.width_with_separators(self, prefix: Int, digits_left: Int) -> Int {
  @digits_width(prefix) + (digit_count(prefix) + digits_left - 1) / 3 * @thousands_separator
}

spec fn Widths.is_widest_below(self, widest: Int, limit: Int, digits_left: Int) -> Bool {
  widest < max(limit, 1) and every other in 0..limit {
    @width_with_separators(other, digits_left) <= @width_with_separators(widest, digits_left)
  }
}

spec fn Widths.has_widest_ending(self, widest: Int, prefix: Int, limit: Int) -> Bool {
  end = min(10 * prefix + 10, limit)
  10 * prefix <= widest < end
    and every other in 10 * prefix..end { @digits_width(other) <= @digits_width(widest) }
}

proof fn dividing_drops_digits(number: Prefix, count: Size) {
  spec prefix = number / 10.power(count)

  require count < max_digits

  claim prefix / 10 == number / 10.power(count + 1) by { cases count }
  claim digit_count(prefix) + count <= max_digits
}

proof fn one_of_two_is_widest(
  widths: Widths,
  prefix: Prefix,
  earlier: Prefix,
  latest: Prefix,
  limit: Prefix,
  digits_left: Size,
) {
  require widths.is_widest_below(prefix, limit / 10, digits_left + 1)
  require widths.has_widest_ending(earlier, prefix, limit)
  require widths.has_widest_ending(latest, (limit - 1) / 10, limit)

  claim every other in 0..limit {
    widths.width_with_separators(other, digits_left) <= max(
      widths.width_with_separators(earlier, digits_left),
      widths.width_with_separators(latest, digits_left),
    )
  } by {
    if other / 10 < limit / 10 { wider_prefix_stays_wider(widths, other, prefix, digits_left) }
  }
}

proof fn wider_prefix_stays_wider(widths: Widths, number: Size, prefix: Size, digits_left: Size) {
  require widths.width_with_separators(number / 10, digits_left + 1)
    <= widths.width_with_separators(prefix, digits_left + 1)
  claim widths.width_with_separators(number, digits_left)
    <= widths.width_with_separators(10 * prefix + number % 10, digits_left)
}

pub proof fn runs_add_up(first: Int, page: Page, last: Int, widths: Widths) {
  require first <= page <= last <= max_page
  decreases last
  claim room_for_links(first, last, widths)
    == room_for_links(first, page - 1, widths)
      + widths.link(page)
      + widths.spacing
      + room_for_links(page + 1, last, widths)

  if page < last { runs_add_up(first, page, last - 1, widths) }
}
