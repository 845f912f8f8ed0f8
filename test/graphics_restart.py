#!/usr/bin/env python3
"""Crashes Chromium's GPU process, as a driver reset would, which wipes every canvas."""
import sys

from support.chromium import open_tab

# Only an accelerated canvas is lost, so these give it a GPU that's drawn in software.
GPU = ["--use-angle=swiftshader", "--enable-unsafe-swiftshader", "--ignore-gpu-blocklist"]

# That GPU is slow, so the screen is small.
SCREEN = (640, 320)

MEDIA = {} if "--moving" in sys.argv else {"prefers-reduced-motion": "reduce"}


def restart_graphics(tab):
    tab.run("""{
      window.restored = new Set()
      addEventListener('contextrestored', event => restored.add(event.target), true)
    }""")
    tab.ask_browser("Browser.crashGpuProcess")
    tab.wait_until("restored.size == document.querySelectorAll('canvas').length")


def blank_canvases(tab):
    """Reads copies, since Chromium stops accelerating a canvas that's read."""
    return tab.run("""[...document.querySelectorAll('canvas')].filter(canvas => {
      const pen = new OffscreenCanvas(canvas.width, canvas.height).getContext('2d')
      pen.drawImage(canvas, 0, 0)
      return pen.getImageData(0, 0, canvas.width, canvas.height).data.every(byte => byte == 0)
    }).map(canvas => canvas.id)""")


def check_comes_back(tab):
    board, journal = tab.board_pixels(), tab.run("localStorage.journal")
    for _ in range(2):
        restart_graphics(tab)
        assert blank_canvases(tab) == [], f"{blank_canvases(tab)} stayed blank"
        assert tab.board_pixels() == board, "the board isn't as it was"
        assert tab.run("localStorage.journal") == journal


# Each case has a new browser, since Chromium gives up on a GPU that keeps crashing.
with open_tab(*GPU) as tab:
    tab.visit("5-2", MEDIA, *SCREEN)
    tab.click("#cell-9")
    tab.click("#hint")
    check_comes_back(tab)
    assert tab.run("JSON.parse(localStorage.journal).entries['5-2'].hints_used") == 1

with open_tab(*GPU) as tab:
    tab.visit("4-1", MEDIA, *SCREEN)
    tab.win()
    check_comes_back(tab)
