#!/usr/bin/env python3
"""Wins a party of eight, with two watchers, in the built program."""
from running_game import RIGHT, Game

MUSIC_LENGTHS = [3, 3, 4, 2, 3, 4, 2, 2]

with Game("--level 6 --party 1") as game:
    game.wait_for("level 6, party 1")
    game.press("".join(RIGHT * length + " " for length in MUSIC_LENGTHS))
    game.wait_for("HOORAY!")
    game.press("q")
    game.check_it_ends(0)
