// Lemmas for the claims in halving.stet, and terms for its helpers' claims.

part of halving

// How many pages between these two have at least so many trailing zeros.
spec fn round_pages(lower: Int, upper: Int, zeros: Int) -> Int {
  (upper - 1) / 10.power(zeros) - lower / 10.power(zeros)
}

proof fn dropping_one_more_digit(number: Page, zeros: Int) {
  require 0 <= zeros < max_digits

  claim number / 10.power(zeros) / 10 == number / 10.power(zeros + 1) by { cases zeros }
  claim if zeros + 1 == max_digits { number / 10.power(zeros + 1) == 0 }
}

proof fn zeros_mean_a_multiple(number: Int, zeros: Int) {
  require number > 0, 0 <= zeros <= max_digits
  decreases zeros
  claim (trailing_zeros(number) >= zeros) == (number % 10.power(zeros) == 0)

  if zeros > 0 {
    prove (number % 10.power(zeros) == 0)
        == (number % 10 == 0 and number / 10 % 10.power(zeros - 1) == 0) by {
      cases zeros
    }

    if number % 10 == 0 { zeros_mean_a_multiple(number / 10, zeros - 1) }
  }
}

proof fn nearest_roundest_page_is_the_midpoint(page: Int, lower: Page, upper: Page, zeros: Size) {
  spec unit = 10.power(zeros)

  require zeros < max_digits, page == (lower + upper + unit - 1) / (2 * unit) * unit
  require round_pages(lower, upper, zeros) > 0, round_pages(lower, upper, zeros + 1) == 0

  claim lower < page < upper and is_midpoint(page, lower, upper)

  prove lower < page < upper and page % unit == 0 by { cases zeros }
  prove lower + upper - unit <= 2 * page < lower + upper + unit by { cases zeros }
  zeros_mean_a_multiple(page, zeros)
  prove every other in lower + 1..upper {
    other == page or outranks(page, other, lower + upper)
  } by {
    zeros_mean_a_multiple(other, zeros)
    zeros_mean_a_multiple(other, zeros + 1)
    prove other % 10.power(zeros + 1) != 0 by { cases zeros }
    prove other % unit != 0 or other == page or (other - page).abs() >= unit by { cases zeros }
  }
}
