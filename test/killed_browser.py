#!/usr/bin/env python3
"""Plays the built site in Chromium, kills it as a dying tablet would, and opens the page again.

A page test can't do this, since its browser always writes out what the page has stored.
"""
import json
import time

from chromium import Browser, run_checks

MOVE_ON_DAY_21 = """
new MutationObserver((_, observer) => {
  if (document.querySelector('.sun')?.textContent != 'Day 21') return
  observer.disconnect()
  const buttons = [...document.querySelectorAll('button')]
  buttons.find(it => it.textContent.trim() == 'Next day').click()
}).observe(document, { subtree: true, childList: true })
"""


def album_in(browser):
    browser.click("Album")
    return browser.texts("main")


def twenty_days_outlast_a_kill(address, profile):
    with Browser(profile) as browser:
        browser.open(address, day=1)
        for _ in range(20):
            browser.click("Next day")
            time.sleep(0.8)
        album = album_in(browser)
        time.sleep(2)

    with Browser(profile) as browser:
        browser.open(address, day=21)
        assert album_in(browser) == album


def an_older_game_does_not_come_back(address, profile):
    with open("test/saves/day-21.json") as file:
        older = file.read()

    # Chromium writes out the first text within seconds, and then waits far longer.
    with Browser(profile) as browser:
        browser.open(address, day=1)
        browser.run(f"localStorage.setItem('menagerie', {json.dumps(older)})")
        time.sleep(7)
        browser.open(address, day=21)
        for label in ["How to play", "Start again", "Clear it all", "Next day"]:
            browser.click(label)
        time.sleep(3)

    # A child who's quick can make a move on the older game, before the latest has been put back.
    with Browser(profile) as browser:
        browser.call("Page.enable")
        browser.call("Page.addScriptToEvaluateOnNewDocument", source=MOVE_ON_DAY_21)
        browser.open(address, day=2)
        time.sleep(3)

    with Browser(profile) as browser:
        browser.open(address, day=2)


run_checks(twenty_days_outlast_a_kill, an_older_game_does_not_come_back)
