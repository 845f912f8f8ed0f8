#!/usr/bin/env python3
"""Reads the screen's pixels in high-contrast mode, which a page test can't turn on."""
from support.chromium import open_tab

STILL = {"prefers-reduced-motion": "reduce"}


def luminance(color):
    linear = [c / 255 / 12.92 if c <= 10 else ((c / 255 + 0.055) / 1.055) ** 2.4 for c in color]
    return 0.2126 * linear[0] + 0.7152 * linear[1] + 0.0722 * linear[2]


def contrast(colors):
    """WCAG's ratio of the lightest to the darkest, from 1 to 21."""
    levels = [luminance(color) + 0.05 for color in set(colors)]
    return max(levels) / min(levels)


def middle(rows):
    """The pixels of a control's words, without its border."""
    down, across = len(rows) // 4, len(rows[0]) // 3
    return [color for row in rows[down:-down] for color in row[across:-across]]


def check_slider(tab):
    slider, thumb = tab.pixels(".slider"), tab.pixels(".thumb")
    ground = slider[0][0]
    for x in [8, -8]:
        assert contrast([ground, slider[len(slider) // 2][x]]) >= 7, "the track is faint"
    for y in [1, -2]:
        assert contrast([ground, thumb[y][len(thumb[0]) // 3]]) >= 7, "the handle is faint"
    words = contrast(middle(tab.pixels(".marks button")))
    assert contrast(middle(thumb)) >= words >= 7, "the value is fainter than a button's words"


def line_in_a_patch(tab, media):
    tab.visit("5-2", media)
    return [a[-8:] + b[:8] for a, b in zip(tab.pixels("#cell-3"), tab.pixels("#cell-4"))]


with open_tab("--hide-scrollbars") as tab:
    usual = line_in_a_patch(tab, STILL)
    for scheme in ["dark", "light"]:
        media = {**STILL, "forced-colors": "active", "prefers-color-scheme": scheme}
        line = line_in_a_patch(tab, media)
        check_slider(tab)
        assert line == usual, "there's a border in a patch"
