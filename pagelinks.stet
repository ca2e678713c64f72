// Chooses which page numbers and gaps a pager shows in a measured width.

pub module

import ./measures

pub type DigitWidth = measures.DigitWidth

pub type Page = measures.Page
pub type Width = measures.Width
pub type Widths = measures.Widths
