import unittest

from stet_pagelinks import Label, NoSuchPage, Pager, SearchTooLong, Total, Widths

WIDTHS = Widths(digits=[8] * 10, gap=14, previous=60, next=40, padding=12, spacing=4)
PAGER = Pager(total=Total.exactly(5000), widths=WIDTHS, room=640)


class PagerTest(unittest.TestCase):
    def test_layout(self):
        row = PAGER.layout(2347)
        self.assertEqual(str(row), "< 1 … 2300 … 2340 … 2346 [2347] 2348 … 2350 … 2400 … 5000 >")
        self.assertEqual(row.items[1].label, Label.gap(2, 2299))
        self.assertEqual((row.next.target, row.next.x), (2348, 600))

    def test_failures(self):
        self.assertRaises(NoSuchPage, PAGER.layout, 5001)
        self.assertRaises(SearchTooLong, PAGER.clicks, 2347, 3862, max_rows=10)

    def test_clicks(self):
        self.assertEqual(PAGER.clicks(2347, 2401), 2)

    def test_clicks_across_a_million_pages_with_only_buttons(self):
        cramped = Pager(total=Total.exactly(1_000_000), widths=WIDTHS, room=0)
        self.assertEqual(cramped.clicks(1_000_000, 100_000), 900_000)
