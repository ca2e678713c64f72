// Lemmas for the claims in halving.stet, and terms for its helpers' claims.

part of halving

// How many pages between these two have at least so many trailing zeros.
spec fn round_pages(lower: Int, upper: Int, zeros: Int) -> Int {
  (upper - 1) / 10.power(zeros) - lower / 10.power(zeros)
}

proof fn dropping_one_more_digit(number: Page, zeros: Int) {
  require 0 <= zeros < max_digits

  claim number / 10.power(zeros) / 10 == number / 10.power(zeros + 1)
  claim if zeros + 1 == max_digits { number / 10.power(zeros + 1) == 0 }
}

proof fn zeros_mean_a_multiple(number: Int, zeros: Int) {
  require number > 0, 0 <= zeros <= max_digits
  decreases zeros
  claim (trailing_zeros(number) >= zeros) == (number % 10.power(zeros) == 0)

  if zeros > 0 and number % 10 == 0 { zeros_mean_a_multiple(number / 10, zeros - 1) }
}

proof fn nearest_roundest_page_is_the_midpoint(page: Int, lower: Page, upper: Page, zeros: Size) {
  spec unit = 10.power(zeros)

  require zeros < max_digits, page == (lower + upper + unit - 1) / (2 * unit) * unit
  require round_pages(lower, upper, zeros) > 0, round_pages(lower, upper, zeros + 1) == 0

  claim lower < page < upper and is_midpoint(page, lower, upper)

  zeros_mean_a_multiple(page, zeros)
  prove every other in lower + 1..upper {
    other == page or outranks(page, other, lower + upper)
  } by {
    zeros_mean_a_multiple(other, zeros)
    zeros_mean_a_multiple(other, zeros + 1)
  }
}

pub proof fn four_splits_settle_each_digit(page: Page, last_known: Page) {
  spec digits = digit_count(last_known)

  require 1 < page < last_known

  claim depth_within(page, 1, last_known) < 4 * digits

  digits_bound_a_number(last_known)
  splits_use_up_round_pages(page, 1, last_known, digits - 1, 4)
}

proof fn digits_bound_a_number(number: Page) {
  decreases number
  claim 1 <= digit_count(number) <= max_digits
  claim 10.power(digit_count(number) - 1) <= number < 10.power(digit_count(number))

  if number >= 10 { digits_bound_a_number(number / 10) }
}

// A stretch has at most nine of its roundest pages, and each split leaves at most half of those.
// So they're gone after four splits, and the pages with one zero less have their turn.
proof fn splits_use_up_round_pages(
  page: Page,
  lower: Page,
  upper: Page,
  zeros: Size,
  splits: Size,
) {
  require lower < page < upper, zeros < max_digits, splits <= 4
  require round_pages(lower, upper, zeros + 1) == 0, round_pages(lower, upper, zeros) < 1 << splits
  decreases (zeros, splits)
  claim depth_within(page, lower, upper) < 4 * zeros + splits

  if round_pages(lower, upper, zeros) == 0 {
    // A tenth would have one more zero.
    prove round_pages(lower, upper, zeros - 1) <= 9 by { cases zeros }
    splits_use_up_round_pages(page, lower, upper, zeros - 1, 4)
  } else if midpoint(lower, upper) is some(middle) {
    split_halves_the_round_pages(lower, middle, upper, zeros)
    if page < middle {
      splits_use_up_round_pages(page, lower, middle, zeros, splits - 1)
    }

    if page > middle {
      splits_use_up_round_pages(page, middle, upper, zeros, splits - 1)
    }
  }
}

proof fn split_halves_the_round_pages(lower: Page, middle: Page, upper: Page, zeros: Size) {
  spec unit = 10.power(zeros)
  spec count = round_pages(lower, upper, zeros)

  require is_midpoint(middle, lower, upper), zeros < max_digits
  require count > 0, round_pages(lower, upper, zeros + 1) == 0

  claim round_pages(lower, middle, zeros + 1) == 0 and round_pages(middle, upper, zeros + 1) == 0
  claim 2 * round_pages(lower, middle, zeros) <= count
  claim 2 * round_pages(middle, upper, zeros) <= count

  nearest = (lower + upper + unit - 1) / (2 * unit) * unit
  nearest_roundest_page_is_the_midpoint(nearest, lower, upper, zeros)
  prove middle == nearest
}
