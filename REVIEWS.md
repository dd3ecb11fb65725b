# Reviews

## 2027-01-09, at 60fbcff

Two small bugs were found. Neither loses a game or miscounts a night.

### Bugs

**1. Reloading changes a new player's first market.**

- Input: open the page with nothing saved, make no deal, and reload a few times. The same happens
  when the page has opened on a save that it can't read.
- Right answer: the same lots at the same prices. README.md and the fair's ticket both say "Neither a
  reload nor Undo changes what a lot costs that day."
- What it did: on Night 1, "4 superstitious sheep" cost 30, then 33, and later 28. On other loads that
  lot had gone, and "A family of 4" was there at 29. Two tabs that were open together offered
  different lots, though README.md says that tabs share one game. After a deal or New game, the
  market stayed put.

**2. Lights out runs off the edge of the narrowest touch screen.** This is only a blemish.

- Input: a touch screen of 320 by 568, and 1,234 coins in the purse.
- Right answer: the whole button is in view. README.md says that the page fits a screen from 320
  pixels wide, and a test asks just this for the same purse, without touch.
- What it did: the button ran from 210 to 330 pixels, so its right end was cut off. Its words could
  still be read. It fitted with 600 coins, with a mouse, or at 360 pixels.

### For the owner to decide

README.md names each of these gaps, and each could cost a player something.

- **"Fair day: a fifth off" isn't true of every lot.** Seven timid sheep, usually 41, cost 35 and not
  33. A family of four, usually 29, cost 26 and not 24. The ticket asks for a fifth off each lot, and
  on the page only the help gives the limit. This is the open question in README.md.
- **"The dog can't do better" can hide higher fees.** At one rail each, give Mrs Crumb a leader and
  seven sheep of wariness 1, and Young Tobias 19 of wariness 1. The dog leaves the fees at 45, though
  sending the leader to Tobias earns 50.
- **Fetching can keep a client awake whom one sheep would settle.** Give Mrs Crumb seven
  superstitious sheep of wariness 1. In the pasture, put a white leader and a black sheep of wariness
  1 who's the longest owned. The dog offers both, for "Count 0 → 2". The leader alone gives "Count 0
  → 8, asleep".

### What was tried

All of it was on the built page, in Chromium.

- 500 turns on 50 random farms, with all the quirks and fences, against a separate model.
  Counts, the closest sheep, prices, forecasts, round-ups, Undo and the morning's purse all agreed.
- Double clicks, double taps and a held Enter on the main buttons. Ticks in the flock book across
  Undo, filters and moves. Drags to a house, the pasture, a stranger's house and off the canvas.
- A whole winning night, which showed every count from 0 to 300. Then canceling a new game, starting
  one, and putting the old save back.
- A save cut short, full storage (the page warns), no sheep and no coins, and a purse edited to the
  largest number (Lights out fails, as README.md says).
- Two tabs, with one dealing while the other shows a night. When a script bought in both at the same
  instant, only one purchase stood, with no warning. `stet doc PAGES.saving` gives that limit, and a
  player couldn't click so fast.
- A flock of 999, all ticked, where a lesson for each and its Undo took under 0.1 seconds apiece.
  Touch screens from 320 to 412 pixels wide.
