#!/usr/bin/env python3
"""Reads the screen's pixels in high-contrast mode, which a page test can't turn on."""
from support.chromium import open_tab

STILL = {"prefers-reduced-motion": "reduce"}


def luminance(color):
    linear = [c / 255 / 12.92 if c <= 10 else ((c / 255 + 0.055) / 1.055) ** 2.4 for c in color]
    return 0.2126 * linear[0] + 0.7152 * linear[1] + 0.0722 * linear[2]


def contrast(colors):
    """WCAG's ratio of the lightest to the darkest, from 1 to 21."""
    levels = [luminance(color) + 0.05 for color in set(colors)]
    return max(levels) / min(levels)


def middle(rows):
    """The pixels of a control's words, without its border."""
    down, across = len(rows) // 4, len(rows[0]) // 3
    return [color for row in rows[down:-down] for color in row[across:-across]]


def check_slider(tab):
    slider, thumb = tab.pixels(".slider"), tab.pixels(".thumb")
    ground = slider[0][0]
    for x in [8, -8]:
        assert contrast([ground, slider[len(slider) // 2][x]]) >= 7, "the track is faint"
    for y in [1, -2]:
        assert contrast([ground, thumb[y][len(thumb[0]) // 3]]) >= 7, "the handle is faint"
    words = contrast(middle(tab.pixels(".marks button")))
    assert contrast(middle(thumb)) >= words >= 7, "the value is fainter than a button's words"


def check_slider_throughout(tab, pasture, media):
    tab.visit(pasture, media)
    size = int(pasture[0])
    tab.press("q", times=size)
    for threshold in range(1, size):
        assert tab.run("document.querySelector('.thumb').textContent") == f"{threshold}½"
        check_slider(tab)
        tab.press("w")


def board(tab):
    """All of the board but its rounded corners, where the page shows."""
    rows = tab.board_pixels()
    return [row if 12 <= y < len(rows) - 12 else row[12:-12] for y, row in enumerate(rows)]


def boards_of_a_game(tab, pasture, media):
    tab.visit(pasture, media)
    boards = {"at the start": board(tab)}
    tab.click("#cell-9")
    tab.press("h")
    boards["with a hint"] = board(tab)
    tab.win()
    boards["once it's won"] = board(tab)
    return boards


with open_tab("--hide-scrollbars") as tab:
    for pasture in ["4-1", "5-2", "6-12", "7-1"]:
        usual = boards_of_a_game(tab, pasture, STILL)
        for scheme in ["dark", "light"]:
            print(pasture, scheme, flush=True)
            media = {**STILL, "forced-colors": "active", "prefers-color-scheme": scheme}
            for when, seen in boards_of_a_game(tab, pasture, media).items():
                assert seen == usual[when], f"the board isn't as it usually is {when}"
            check_slider_throughout(tab, pasture, media)
