#!/usr/bin/env python3
"""Presses n in the built program, where the next party takes seconds to find. Only the real clock
can show that the game still answers."""
import signal
import time

from running_game import CTRL_C, CTRL_L, RIGHT, Game

LOOKING = "Looking for a party that suits this music…"
LONG_SEARCH = "-l 6 -p 4900 -m 3-4"
ARRIVED = "Skipped on to party 5729, the next that suits this music."


def start_looking(game):
    game.wait_for("Stop every")
    game.press("n")
    game.wait_for(LOOKING, within=1)


def check_party_is_untouched(game):
    # Space is only refused on beat 0, with no help showing and no other search under way.
    # Without Ctrl-L, only the changed part of a line may be sent.
    game.press(" " + CTRL_L)
    game.wait_for("The music hasn't started yet.")
    game.press("h" + CTRL_L)
    game.wait_for("Hint: try stop 1 on beat")


def q_and_ctrl_c_end_a_search_within_a_second():
    for key, status in [("q", 0), (CTRL_C, 130)]:
        with Game(LONG_SEARCH) as game:
            start_looking(game)
            game.press(key)
            game.check_it_ends(status, within=1)


def sigterm_ends_a_search_within_a_second():
    with Game(LONG_SEARCH) as game:
        start_looking(game)
        game.program.terminate()
        game.check_it_ends(-signal.SIGTERM, within=1)


def other_keys_change_nothing_during_a_search():
    with Game(LONG_SEARCH) as game:
        start_looking(game)
        game.press("n" + RIGHT + " ?")
        game.wait_for(ARRIVED, within=60)
        check_party_is_untouched(game)
        game.press("q")
        game.check_it_ends(0, within=1)


def ctrl_l_draws_the_screen_again_and_the_search_goes_on():
    with Game(LONG_SEARCH) as game:
        start_looking(game)
        game.forget_output()
        game.press(CTRL_L)
        game.wait_for("level 6, party 4900", within=1)
        game.wait_for(LOOKING, within=1)
        game.wait_for(ARRIVED, within=60)


def a_flood_of_keys_does_not_delay_quitting():
    # For each music of two lengths, these parties are followed by the longest search.
    for party, music in [(56, "1-2"), (8058, "2-3"), (4900, "3-4"), (5000, "4-5"), (3927, "5-6")]:
        with Game(f"-l 6 -p {party} -m {music}") as game:
            start_looking(game)
            game.press("nxh\r ?" * 20 + "q")
            game.check_it_ends(0, within=1)


def a_key_during_the_last_step_does_not_reach_the_new_party():
    # This search has one long step left when its line appears. A key that's pressed during that
    # step isn't read until the party has been found. On a busy machine, we may press it too late.
    for _ in range(10):
        with Game("-l 6 -p 462 -m 3-5") as game:
            start_looking(game)
            time.sleep(0.01)
            game.press("?")
            if not game.shows("party 468", within=0.005):
                game.wait_for("party 468")
                check_party_is_untouched(game)
                return
    raise AssertionError("the search always ended before the key was pressed")


q_and_ctrl_c_end_a_search_within_a_second()
sigterm_ends_a_search_within_a_second()
other_keys_change_nothing_during_a_search()
ctrl_l_draws_the_screen_again_and_the_search_goes_on()
a_flood_of_keys_does_not_delay_quitting()
a_key_during_the_last_step_does_not_reach_the_new_party()
