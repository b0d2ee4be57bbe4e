# Reviews

## 2027-01-09, at 6c48fbc

**No bug was found.** The built page was played in Chromium. No other browser, real phone or screen reader was tried.

### What was tried

- **The rules.** Twelve random games of 400 turns were checked against a separate model: each night's forms and sums, the album's buttons, the stickers in the bubble, and some 800 asks, for both the wish and the refusal. They agreed throughout. The ticket's cases give the wishes that it names.
- **The hints.** In 1,135 random meadows, with scarce food, full bowls and resting pets, the wish was set to a form that three steps or fewer could make. The visitor always saw a way that was no longer, and obeying the hints' words granted it in the promised steps.
- **Saving.** The browser was killed after play, after Undo, several times running, with two tabs, and with its clock set back. A move was made just as the page reopened. The latest game always came back. A save that was cut short or broke a rule brought the warning, and its text was kept. Full storage brought its warning too.
- **Doing things twice, and going back.** Double clicks and double taps on Ask a visitor, a goodbye and Start again while another tab played on, and undoing Start again. The meadow's and the album's buttons were pressed by keyboard.
- **Size.** A game of 20,000 days with six pets opens, and a move takes under 0.2 s. A life story of 3,000 days takes 2 s to open. The meadow was measured in 21 windows, from 320 to 1920 wide.

### For the owner to decide

1. **Ask a visitor often says no.** This is README.md's open question. In a new game, 16 of the 30 buttons answer "too far away". For at least three of them (Slice of pi, All threes and All eights), the visitor says "It can be done in 3 steps" if that form is the wish. Should a way that the hints know count as a short route?
2. **That refusal can point the wrong way.** In a new game, rest Pip and ask for Magic trick. It says "Ask again when you have new pets or food", but neither is needed: get Pip up, and the same button brings 1089. Hints leave pets in hammocks, so a child will meet this. Should it mention getting a pet up, as the bubble does?
3. **With six pets, the meadow's buttons can hide the bottom row's sums until the page is scrolled.** At 1280 by 700, hatch an egg, make two babies, ask for Magic trick and press Next day. The buttons then lie across those sums. A tall bubble does the same at 870 by 700. From 1101 to 1130 wide, Next day also drops to a second row, and the buttons lie over the pets, which is the look that the ticket had mended in narrower windows. README.md said that no digit is ever covered.
4. **Start again can only be undone until the page is reloaded.** Play a few days, choose Start again and Clear it all, and reload. Undo is off, and the game is gone. The player is asked first, but a brother or sister can say yes. Should the cleared game be kept?

## 2027-01-09, a second review, at 977b807

**Three bugs were found, all in what's drawn.** None loses a game or gets a sum wrong. This review looked where the first didn't, on the built page in Chromium. Phones were emulated, and no other browser or screen reader was tried.

### Bugs, worst first

1. **A creature that starts with 85 or 95 shows four spikes, and not five.**
   - *Input:* in a new game, press Next day twice, and count the spikes on Pip, who is 8532. Or try 9599 in the Guide.
   - *Right answer:* five. README.md says that each part has as many things to count as its digit, and the Guide says "you can count it" and "five spikes".
   - *What it did:* four can be counted. About four fifths of the other is behind the axolotl's frills or the lion's mane, and what's left doesn't look like a spike. That's 200 forms, and 8532 is one of just three stones that lead to 6174, so children will meet it often. The Guide's 0588 shows all five.
2. **On a small phone that's held sideways, the map traps the page.**
   - *Input:* with touch, at 667 by 375 or 640 by 360, open Map. Flick upward from the row of tabs, to see the rest of it.
   - *Right answer:* the child can swipe on to the stone's sums, and back to the tabs, as at 844 by 350.
   - *What it did:* the page stops with the map filling the window, and with no tab or zoom button in sight. Ten swipes, up and down, didn't scroll the page at all. It took a pinch to zoom out, or a swipe in the 8 pixels at the window's edge, and nothing on the screen suggests either.
3. **With the browser's font size turned up, the sun hides the wish.**
   - *Input:* set Chromium's font size to Very large (24 pixels), and open a new game at 1280 by 800.
   - *Right answer:* the wish and its hint can be read, since they tell the child what to do. The ticket counts the sun on the bubble as a fault, even where it hides nothing.
   - *What it did:* the sun covers the 2, 3 and 4 of 1234, and the meadow's edge cuts off the hint and Another wish. The sun is on the bubble at each width that was tried from 1120 to 1440. At Large (20 pixels), it's on the bubble at 1120 and 1200.

### What was tried

- **The Guide and the stickers.** All 10,000 forms were read back from the Guide, with their stickers, birthdays and sums, and agreed with a separate model. So did the album's 30 rarities.
- **The drawings.** Each body was drawn with each head, legs and tail, to measure how much of each thing to count is in view. Apart from bug 1, at least half is.
- **The map.** With every form discovered, each of the 55 stones had the right distance and the right paths in and out, and opened in under half a second. The map was swiped in eight phone windows.
- **The nursery and life stories.** In 1,600 random turns, 82 sets of babies and 156 life stories agreed with the model.
- **Saves from older pages.** Four earlier versions were built and played for over a month of days each. Their games opened whole in this one, and could be played on. Two of them were also left open beside it, and neither overwrote its game.
- **Other saving.** Forty reloads straight after a move, closing the browser, Back and Forward, blocked storage, full storage that's then freed, and two unreadable saves in a row all went as README.md says. Saves with an odd wish, food or discoveries, which are taken on trust, played on.
- **Other ways of using it.** Dark mode, high contrast, the keyboard's focus after each dialog, and double clicks or taps on a gift, a baby and Let's play.

### For the owner to decide

The first review's four points still stand.

1. **In a narrow window, the keyboard can be on a button that can't be seen.** At 800 by 600, tab to Pip's dinners: Birthday cake and Plus-one berry stay behind the meadow's buttons. In the Guide, Shift+Tab goes through ten parts that are behind the creature's card. Should these come into view, as the map's stones do?
2. **Play in a tab from before 8649c9d is dropped without a word.** README.md names this gap. Leave such a tab open on day 4, play to day 14 in a new one, and press Next day in the old one. It shows day 5 with no warning, and the game that opens afterward is day 14. This only matters if children were given that version.
