#!/usr/bin/env python3
"""Asks the built program for a hint at a party of eight, with the widest music that's allowed."""
from running_game import Game

with Game("--level 6 --party 1 --music 1-6") as game:
    game.wait_for("Stop every 1 to 6 beats")
    game.press("h")
    game.wait_for("Hint: try stop 1", within=1)
    game.press("q")
    game.check_it_ends(0)
