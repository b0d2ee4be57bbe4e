# Reviews

## 2027-01-09, at 6c48fbc

**No bug was found.** The built page was played in Chromium. No other browser, real phone or screen reader was tried.

### What was tried

- **The rules.** Twelve random games of 400 turns were checked against a separate model: each night's forms and sums, the album's buttons, the stickers in the bubble, and some 800 asks, for both the wish and the refusal. They agreed throughout. The ticket's cases give the wishes that it names.
- **The hints.** In 1,135 random meadows, with scarce food, full bowls and resting pets, the wish was set to a form that three steps or fewer could make. The visitor always saw a way that was no longer, and obeying the hints' words granted it in the promised steps.
- **Saving.** The browser was killed after play, after Undo, several times running, with two tabs, and with its clock set back. A move was made just as the page reopened. The latest game always came back. A save that was cut short or broke a rule brought the warning, and its text was kept. Full storage brought its warning too.
- **Doing things twice, and going back.** Double clicks and double taps on Ask a visitor, a goodbye and Start again while another tab played on, and undoing Start again. The meadow's and the album's buttons were pressed by keyboard.
- **Size.** A game of 20,000 days with six pets opens, and a move takes under 0.2 s. A life story of 3,000 days takes 2 s to open. The meadow was measured in 21 windows, from 320 to 1920 wide.

### For the owner to decide

1. **Ask a visitor often says no.** This is README.md's open question. In a new game, 16 of the 30 buttons answer "too far away". For at least three of them (Slice of pi, All threes and All eights), the visitor says "It can be done in 3 steps" if that form is the wish. Should a way that the hints know count as a short route?
2. **That refusal can point the wrong way.** In a new game, rest Pip and ask for Magic trick. It says "Ask again when you have new pets or food", but neither is needed: get Pip up, and the same button brings 1089. Hints leave pets in hammocks, so a child will meet this. Should it mention getting a pet up, as the bubble does?
3. **With six pets, the meadow's buttons can hide the bottom row's sums until the page is scrolled.** At 1280 by 700, hatch an egg, make two babies, ask for Magic trick and press Next day. The buttons then lie across those sums. A tall bubble does the same at 870 by 700. From 1101 to 1130 wide, Next day also drops to a second row, and the buttons lie over the pets, which is the look that the ticket had mended in narrower windows. README.md said that no digit is ever covered.
4. **Start again can only be undone until the page is reloaded.** Play a few days, choose Start again and Clear it all, and reload. Undo is off, and the game is gone. The player is asked first, but a brother or sister can say yes. Should the cleared game be kept?
