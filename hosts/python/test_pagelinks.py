import unittest

from stet_pagelinks import (
    Button, HalvingLinks, Label, NoSuchPage, Pager, SearchTooLong, Total, Widths, seeking_room,
)

WIDTHS = Widths(digits=[8] * 10, gap=14, previous=60, next=40, padding=12, spacing=4)
PAGER = Pager(total=Total.exactly(5000), widths=WIDTHS, room=640)


class PagerTest(unittest.TestCase):
    def test_layout(self):
        row = PAGER.layout(2347)
        self.assertEqual(str(row), "< 1 … 2300 … 2340 … 2346 [2347] 2348 … 2350 … 2400 … 5000 >")
        self.assertEqual(row.items[1].label, Label.gap(2, 2299))
        self.assertEqual((row.next.target, row.next.x), (2348, 600))

    def test_failures(self):
        self.assertRaises(NoSuchPage, PAGER.layout, 5001)
        self.assertRaises(SearchTooLong, PAGER.clicks, 2347, 3862, max_rows=10)

    def test_clicks(self):
        self.assertEqual(PAGER.clicks(2347, 2401), 2)

    def test_clicks_across_a_million_pages_with_only_buttons(self):
        cramped = Pager(total=Total.exactly(1_000_000), widths=WIDTHS, room=0)
        self.assertEqual(cramped.clicks(1_000_000, 100_000), 900_000)

    def test_seeking(self):
        phone = Pager(total=Total.exactly(5000), widths=WIDTHS, room=375, is_seeking=True)
        self.assertEqual(str(phone.layout(2347)), "< 1 … [2347] 2348 … 2350 … 5000 >")
        self.assertEqual(phone.clicks(1, 2500), 3)

    def test_reading_is_the_default(self):
        phone = Pager(Total.exactly(5000), WIDTHS, 375)
        self.assertEqual(str(phone.layout(2347)), "< 1 … 2346 [2347] 2348 … 5000 >")

    def test_dead_buttons_left_out(self):
        phone = Pager(total=Total.exactly(5000), widths=WIDTHS, room=375, omits_dead_buttons=True)
        row = phone.layout(1)
        self.assertEqual(str(row), "[1] 2 3 … 10 … 100 … 1000 … 5000 >")
        self.assertEqual((row.previous.is_left_out, row.next.is_left_out), (True, False))
        self.assertEqual((row.items[0].x, row.next.x), (11, 335))
        self.assertEqual(phone.clicks(1, 1000), 1)

    def test_dead_buttons_are_kept_by_default(self):
        phone = Pager(Total.exactly(5000), WIDTHS, 375)
        self.assertEqual(phone.layout(1).previous, Button(target=None, x=0, width=60))
        self.assertEqual(phone.clicks(1, 1000), 404)

    def test_halving_links(self):
        self.assertEqual(PAGER.halving_links(1), HalvingLinks(back=None, forward=3000))
        self.assertEqual(PAGER.halving_links(2300), HalvingLinks(back=2250, forward=2400))
        self.assertRaises(NoSuchPage, PAGER.halving_links, 5001)

    def test_seeking_room(self):
        rooms = [seeking_room(WIDTHS, pages) for pages in (0, 5000, 1_000_000)]
        self.assertEqual(rooms, [272, 344, 416])
