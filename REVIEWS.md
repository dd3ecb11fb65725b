# Reviews

All five bugs below have since been fixed. The owner has settled the three questions, with no change
to the game.

## 2027-01-09, at 60fbcff

Two small bugs were found. Neither loses a game or miscounts a night.

### Bugs

**1. Reloading changes a new player's first market.**

- Input: open the page with nothing saved, make no deal, and reload a few times. The same happens
  when the page has opened on a save that it can't read.
- Right answer: the same lots at the same prices. README.md and the fair's ticket both say "Neither a
  reload nor Undo changes what a lot costs that day."
- What it did: on Night 1, "4 superstitious sheep" cost 30, then 33, and later 28. On other loads that
  lot had gone, and "A family of 4" was there at 29. Two tabs that were open together offered
  different lots, though README.md says that tabs share one game. After a deal or New game, the
  market stayed put.

**2. Lights out runs off the edge of the narrowest touch screen.** This is only a blemish.

- Input: a touch screen of 320 by 568, and 1,234 coins in the purse.
- Right answer: the whole button is in view. README.md says that the page fits a screen from 320
  pixels wide, and a test asks just this for the same purse, without touch.
- What it did: the button ran from 210 to 330 pixels, so its right end was cut off. Its words could
  still be read. It fitted with 600 coins, with a mouse, or at 360 pixels.

### For the owner to decide

README.md names each of these gaps, and each could cost a player something.

- **"Fair day: a fifth off" isn't true of every lot.** Seven timid sheep, usually 41, cost 35 and not
  33. A family of four, usually 29, cost 26 and not 24. The ticket asks for a fifth off each lot, and
  on the page only the help gives the limit. This is the open question in README.md.
- **"The dog can't do better" can hide higher fees.** At one rail each, give Mrs Crumb a leader and
  seven sheep of wariness 1, and Young Tobias 19 of wariness 1. The dog leaves the fees at 45, though
  sending the leader to Tobias earns 50.
- **Fetching can keep a client awake whom one sheep would settle.** Give Mrs Crumb seven
  superstitious sheep of wariness 1. In the pasture, put a white leader and a black sheep of wariness
  1 who's the longest owned. The dog offers both, for "Count 0 → 2". The leader alone gives "Count 0
  → 8, asleep".

### What was tried

All of it was on the built page, in Chromium.

- 500 turns on 50 random farms, with all the quirks and fences, against a separate model.
  Counts, the closest sheep, prices, forecasts, round-ups, Undo and the morning's purse all agreed.
- Double clicks, double taps and a held Enter on the main buttons. Ticks in the flock book across
  Undo, filters and moves. Drags to a house, the pasture, a stranger's house and off the canvas.
- A whole winning night, which showed every count from 0 to 300. Then canceling a new game, starting
  one, and putting the old save back.
- A save cut short, full storage (the page warns), no sheep and no coins, and a purse edited to the
  largest number (Lights out fails, as README.md says).
- Two tabs, with one dealing while the other shows a night. When a script bought in both at the same
  instant, only one purchase stood, with no warning. `stet doc PAGES.saving` gives that limit, and a
  player couldn't click so fast.
- A flock of 999, all ticked, where a lesson for each and its Undo took under 0.1 seconds apiece.
  Touch screens from 320 to 412 pixels wide.

## 2027-01-09, at f95faa3

A second look at the same code, where the review above didn't go. Three bugs were found, all on touch
or short screens. None loses a game or miscounts a night. The two above are still open.

### Bugs

**1. On a phone held sideways, the picture fills the screen and a swipe on it won't scroll.**

- Input: a touch screen of 844 by 390, 667 by 375 or 568 by 320. Start a game, and swipe up on the
  bedroom's wall or grass to get to the sheep and the market.
- Right answer: the page scrolls. README.md says that it fits a screen from 320 pixels wide, and the
  forecast, the card and the market are all below the picture.
- What it did: four swipes moved it 0 pixels. At 844 by 390 the picture is 514 pixels tall, and spans
  all but 11 pixels on each side. A swipe did scroll if it began on the houses or the bottom bar.
- Trying to scroll can also make a deal. Give Mrs Crumb eight sheep of wariness 0 to 7, at 844 by 390,
  and scroll down 175 pixels. A swipe straight up from the sheep who wears 6 to the top of the screen
  sent her to the pasture, and 8/8 became 6/8. The page did warn that a client had woken.

**2. On a short screen, the page scrolls away from the night's show, and from the win.**

- Input: press Lights out at the top of the page, at 844 by 390, or with a mouse at 960 by 600.
- Right answer: the jumps are in view. README.md says "press **Lights out** and watch".
- What it did: the page jumped down. At 844 by 390 only the bottom 80 of the picture's 514 pixels were
  left, and 40 with six clients, so the leaps, the client and her thought bubble were off the screen.
  At 960 by 600, with six clients, 150 of 577 were left. Upright phones kept the whole picture.
- Input: let the winning night play to its end, at 375 by 553, 320 by 568 or 844 by 390.
- Right answer: "The whole lane slept!" is in view, since it's the point of the game.
- What it did: the page jumped down past it, and the heading was 125 to 265 pixels above the screen.
  Nothing in view spoke of a win. At 390 by 664 the heading was cut in two.

**3. A second finger makes a drag move the wrong sheep.**

- Input: a touch screen of 1024 by 768 or 390 by 844. Young Tobias has signed on, and Mrs Crumb has
  sheep of wariness 0, 1, 2, 4, 4, 5, 6 and 7. Drag the 7 to his house. Before letting go, rest another
  finger on the leader. Lift the first finger, and then the second.
- Right answer: the 7 goes to Tobias, or the drag is called off. Nobody dragged the leader.
- What it did: the leader went to Tobias and the 7 stayed, so Mrs Crumb's 3/8 became 0/8. It was
  saved with no warning, and happened in all eight tries, with still or moving fingers.

### What was tried

All of it was on the built page, in Chromium, with touch emulated and not on a real phone. Apart from
the bugs above, nothing went wrong.

- A whole game through the page's buttons, won on Night 20, with four fairs. Each price paid, each
  night's signs and each morning's purse matched what the page had shown.
- Storage that's blocked, cleared from another tab, or full and then freed. Playing on with it full,
  then canceling a new game or opening a second tab. An unreadable save with no room to copy it, and
  a damaged record. Going Back to the page after another tab had played a night, and pressing Undo.
- The flock book's search, sorting, shift-click over 127 rows, and a filter whose last sheep is sold.
  Ticks on sheep whose purchase is undone, when the next lot gets their ids.
- A click on every sheep's number in bedrooms of 8 to 144, which always brought up her own card.
- Widths from 330 to 1,110 pixels, by mouse and touch. The menu and the help on short screens. The
  keyboard's focus after a deal, the help left open until morning, reduced motion, and Mute.
- A night with 994 sheep, which took 18 seconds, or 40 on a processor slowed four times.
