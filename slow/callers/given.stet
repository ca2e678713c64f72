// Reads a pager and its pages from arguments such as `room=30`. A release can't know those, so it
// has to prove a program's calls for all of them.

import pagelinks { DigitWidth, Page, PageCount, Pager, Total, Width, Widths }

// An argument is missing, or is outside its range.
pub data BadArgument { name: Text }

BadArgument is Shown {
  fn text(self) -> Text { "bad argument: {@name}" }
}

pub fn pager() -> Pager {
  Pager {
    total: total(),
    widths: widths(),
    room: width("room"),
    is_seeking: argument("is_seeking") == "true",
    omits_dead_buttons: argument("omits_dead_buttons") == "true",
  }
}

pub fn number(name: Str) -> Int { argument(name).to_int() else fail BadArgument { name } }

pub fn page(name: Str) -> Page { Page.of(number(name)) else fail BadArgument { name } }

pub fn page_count(name: Str) -> PageCount {
  PageCount.of(number(name)) else fail BadArgument { name }
}

pub fn size(name: Str) -> Size { Size.of(number(name)) else fail BadArgument { name } }

fn width(name: Str) -> Width { Width.of(number(name)) else fail BadArgument { name } }

fn total() -> Total {
  match argument("total") {
    "exactly" => :exactly(page_count("pages"))
    "at_least" => :at_least(page_count("pages"))
    "unknown" => :unknown
    else => fail BadArgument { name: "total" }
  }
}

pub fn widths() -> Widths {
  Widths {
    digits: digits(),
    gap: width("gap"),
    previous: width("previous"),
    next: width("next"),
    thousands_separator: width("thousands_separator"),
    padding: width("padding"),
    min_link: width("min_link"),
    current_extra: width("current_extra"),
    spacing: width("spacing"),
  }
}

fn digits() -> [DigitWidth; 10] {
  listed = argument("digits").split(',').filter_map(word => DigitWidth.of(try word.to_int()))
  var widths: [DigitWidth; 10] = [1; 10]
  for digit in 0..10 {
    widths[digit] = listed.get(digit) else fail BadArgument { name: "digits" }
  }

  widths
}

fn argument(name: Str) -> Text {
  for word in Env.args() {
    (key, value) = word.cut('=')
    if key == name and value is some(found) { return found.utf8_lossy() }
  }

  fail BadArgument { name }
}
