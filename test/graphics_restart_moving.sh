#!/bin/sh
# The same restarts, while the sky and the herd are moving.
exec test/graphics_restart.py --moving
