#!/usr/bin/env python3
"""Crashes Chromium's GPU process, as a driver reset would, which wipes every canvas."""
from support.chromium import open_tab

# Only an accelerated canvas is lost, so these give it a GPU that's drawn in software.
GPU = ["--use-angle=swiftshader", "--enable-unsafe-swiftshader", "--ignore-gpu-blocklist"]


def restart_graphics(tab):
    tab.run("""{
      window.restored = new Set()
      addEventListener('contextrestored', event => restored.add(event.target), true)
    }""")
    tab.ask_browser("Browser.crashGpuProcess")
    tab.wait_until("restored.size == document.querySelectorAll('canvas').length")


def check_comes_back(tab):
    board, journal = tab.board_pixels(), tab.run("localStorage.journal")
    restart_graphics(tab)
    assert tab.board_pixels() == board, "the board isn't as it was"
    assert tab.run("localStorage.journal") == journal


with open_tab(*GPU) as tab:
    tab.visit("5-2", {})
    tab.click("#cell-9")
    tab.click("#hint")
    check_comes_back(tab)
    assert tab.run("JSON.parse(localStorage.journal).entries['5-2'].hints_used") == 1

with open_tab(*GPU) as tab:
    tab.visit("4-1", {})
    tab.win()
    check_comes_back(tab)
