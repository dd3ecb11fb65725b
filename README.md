# Sheep for the Sleepless

A game in a web page, drawn on a canvas. You hire out sheep to the six insomniacs of Lullaby Lane,
and no sheep will jump until she has seen enough others go first. Get every house asleep on the same
night, in as few nights as you can. A plain strategy takes about twenty.

By day, click a house to look into its bedroom. The page forecasts the night, and each purchase,
lesson, sale, lower fence and move says what it would do to the count, and whom it would settle or
wake. Click a sheep to train or sell her, and drag her to a house to move her. The flock book below
does the same for many at once, and by the keyboard: tick one sheep alone to see her card. **Round
up the lane** has the dog divide the whole flock. Then press **Lights out** and watch. Every fifth
day there's a fair, when sheep are cheaper. The game is saved in the browser.

It's written in Stet, whose pages are experimental. It has been tried only in Chromium.

    stet run --watch    # serves it at http://127.0.0.1:8080, and needs Node 22.15 or later
    stet test           # needs Chromium too
    stet prove

## The rules

From the brief:

1. A sheep jumps only once her displayed conditions are met.
2. She works in one bedroom a night.
3. The count rises by exactly one per jump.
4. When a flock stalls, the game names the sheep closest to going.
5. A client pays on falling asleep, which takes one unbroken run.

Where the brief was silent:

- A loyal sheep counts only her friends, who wear the same ribbon. A superstitious one won't go
  straight after a black sheep, but will once a white one has gone.
- Of several willing sheep, the wariest goes next, and the longest owned breaks a tie. A run ends
  when the client sleeps, so the boldest are the ones left to spare.
- "Closest" means short of the fewest further jumps, and the longest owned breaks a tie. If every
  sheep has jumped, there's no closest, and the page says how many more are needed.
- Each rail above the first adds 20% to what a sheep must see. Thunder adds 10%, and a full moon
  takes 10% off. The result is rounded down. A lesson takes a quarter off her wariness, rounded up.
- With black sheep about, the fixed order of jumps means that a lesson, a lower fence or a purchase
  can shorten a run. It's rare, and the forecast warns of it.
- The dog tries the whole pasture at once, and fetches those who would jump if the count would rise.
  So a black sheep in the pasture can hide one who would help alone.
- A lot's usual price is what its sheep would sell for, plus its breed's markup, rounded up. That's
  100% for a bold leader, 30% for black leaders, 90% for keen sheep, 70% for followers, 10% for a
  family, 25% for superstitious sheep and 15% for timid ones.
- No deal raises your coins plus what the flock would sell for, so only nights make you richer.
- A client who lies awake makes the next house along need a quarter more sheep. That's how one sale
  can wake a whole street. An espresso also adds a quarter, and doubles the fee. Cocoa takes a
  quarter off.
- The next house signs on once the newest client has slept. The game can go on after it's won.
- On every day after a win, a line beside the news gives the night of that game's first win, and the
  best so far. That counts this game, even if the saved record has gone. A new game has no such line.
- While the winning night plays, the help gives the record as it was that evening.
- Hay costs a coin a night for each full ten sheep, and what can't be paid is forgiven. After a night
  when nobody pays, Gran sends 15 coins. A flock can't pass 999.
- A night is settled and saved at lights out, so a reload skips the show and changes nothing else.
- If the page opens on a save that it can't read, it starts a new game, and says so until the first
  deal, lights out or New game. The old text then moves to `farm.unread` in the browser's storage, or
  to `farm.unread.2` and so on if that's taken. The record is kept.
- A save that's edited by hand to figures that play can't reach isn't checked beyond the farm's own
  rules. With the largest possible purse it loads, and then Lights out fails, until New game.
- Undo takes back the day's deals. Lights out, a reload or a deal in another tab ends it.
- Neither a reload nor Undo changes a day's lots or what they cost, from the very first day. Before
  anything is saved, or after a save that can't be read, every tab has the same new game, whose seed
  is kept as `spare_seed`. **That needs the browser's storage.** If it's refused, or has no room for
  the seed, each load draws another game.
- Tabs share one game. A tab that has fallen behind refuses a deal or lights out, and catches up.

The fair:

- It's a fair day when the page reads Night 5, 10, 15 and so on, also after a win, and also in a game
  that was saved before there were fairs.
- The dealer then takes a fifth off each lot's usual price, and what he takes off is rounded down.
  **He never goes below what the lot's sheep would sell for,** so a family or timid sheep usually get
  less than a fifth off.
- The market says "Fair day: a fifth off" on the day, and "The fair is tomorrow" on the day before.
- A Buy button has the day's price, which decides whether the lot can be afforded, and is just what
  the purchase takes. A usual price that's higher is struck through beside it, or just over it on a
  narrow phone. A screen reader is told which is which.

The round-up:

- The dog goes along the clients from the first, and at each tries all the sheep not yet placed, at
  tonight's fence and goal. The goal includes pacing if he passed over the house before. If the
  client would sleep, the jumpers stay. If not, he passes the house over. All who are left go to the
  first house that he passed over, or to the pasture if there's none.
- It's offered by day, if the night that would really follow has higher fees, or has the same
  sleepers and a higher count for the first wakeful client. Otherwise the dog can't do better.
- It's one free deal. It never lowers tonight's fees, and changes nothing but where sheep are.
  Straight after it, the dog can't do better.
- The stage then shows the first wakeful client's bedroom, or stays put if all would sleep.
- **A player can sometimes divide better.** The dog tries just one division, and never saves a sheep
  for a later house. He'll spend the only leader on Mrs Crumb, though Young Tobias pays more.

Forecasts:

- What a forecast says of a count, the fees, and who settles or wakes is what the night then brings.
  To settle is to put to sleep someone who would have lain awake.
- A "Send to" entry gives the count of the bedroom that the sheep would go to, and the pasture's
  entry that of the one they'd leave. Any other deal gives the count of the bedroom on the stage.
- After the count come ", asleep" if it settles that client, ", settles 2 others" and ", wakes 1
  client", each only if true.
- A forecast that wakes anyone looks like a warning, and that includes the round-up's. Otherwise one
  that settles anyone looks like good news, even if the count falls because the pacing has stopped.
- A sale, or a move by menu or drag, warns afterwards if it has woken anyone.

A stall:

- The chalkboard marks the closest sheep's bar, and its caption gives the cause. That's too few sheep
  if all have jumped, and a gap if the closest wouldn't go even were no sheep loyal or superstitious.
  Otherwise it's too few friends or a black sheep, whichever holds back the closest of those who have
  seen their number jump. So it never blames a gap unless a bar stands above the stairs.
- The speech bubble covers no sheep's number or charm, and its tail points to the closest.
- The gold ring round the sheep on the card breaks off where it would cross her own charm.
- On a narrow screen the houses have short names, and the flock book's columns as far as "Tonight"
  are in view. The book scrolls sideways for the rest.

Small screens and touch:

- Lights out brings the whole picture into view, clear of the bottom bar, on any screen of at least
  320 pixels each way. On a short screen the picture is smaller, by day too.
- On the morning of a game's first win, "The whole lane slept!" is brought into view.
- The purse and the four buttons are whole from 320 pixels wide, for any purse below a million.
- Enter skips the night, and then starts the next day, even if those buttons are off the screen.
- A swipe that begins on the picture scrolls the page, and changes neither the farm nor the card. But
  **by day, a touch that begins on a sheep is a drag,** and doesn't scroll. At night a swipe from
  anywhere scrolls.
- A drag moves only the sheep that it began on, and only to where that finger lets go. Meanwhile
  other fingers pick up, carry and drop nothing.
- If the browser takes a touch over, nobody moves. It does so for a pinch, which is two fingers that
  are down before either moves.

## What's proved

These hold for every flock, fence and deal, unless the page stops with an error. They're about what
the game works out. That the page shows those answers, in the right words and for the right deal,
bedroom and moment, is only tested. So are saving, reloading and Undo.

**A night** (site/src/rules/)

- Every sheep that jumps had her conditions met by those before her, at that bedroom's fence. A run
  stops short only if no waiting sheep's conditions are met.
- The wariest willing sheep goes next, and the longest owned breaks a tie.
- A bedroom's jumpers and waiters are exactly the sheep who were sent there. No sheep jumps twice, or
  in two of a night's bedrooms, and no two sheep share an id.
- A run's count is its number of jumps, and it never goes past the client's goal.
- A stalled run with sheep left always has a closest, and no waiting sheep could go after fewer
  further jumps than she could. The longest owned breaks a tie.
- A house is disturbed exactly when the one before it lies awake.
- The sums for rails, weather, pacing, drinks, lessons and hay are those in the rules above.
- The purse changes overnight by the fees of the clients who slept, less hay, plus Gran's gift if
  nobody paid. It's never below zero.
- A night changes no sheep and no fence. The next house signs on exactly when the newest client has
  slept, and the game is won on the first night that all six sleep.

**A deal** (site/src/rules/farm.stet and market.stet)

- A purchase, sale, lesson, move or lower fence goes through exactly when it's on offer and can be
  paid for, at just that day's price.
- It changes only the purse and the sheep, lot or fence that it names. A purchase adds just that
  lot's sheep, in the place they were sent, as the newest of the flock.
- A refused deal changes nothing, and no deal raises your coins plus what the flock would sell for.
- A lesson or a lower fence never raises the number that a sheep must see. It can change who goes
  when, so with black sheep about it can still shorten a run, as the forecast then shows.
- The usual price of each lot that the dealer stocks is its sheep's resale price plus its breed's
  markup, rounded up. Which lots he brings each day, the markups themselves, and what sheep sell for
  and lessons cost are only tested.
- A lot has its usual price except on the day before every fifth night. Then a fifth, rounded down,
  comes off, but only as far as its sheep's resale price. Of the lots that the dealer stocks, that
  limit can affect only a family and timid sheep.
- No deal changes what another lot costs. That a reload and Undo don't is only tested.

**A round-up** (site/src/rules/dog.stet and farm.stet)

- It's free, and changes nothing in the farm but where sheep are.
- It goes through exactly when the night after the dog's division has higher fees, or has the same
  fees and sleepers and a higher count for the first wakeful client. So it never lowers tonight's
  fees, which is checked on every call.
- A second round-up straight after the first is refused. A player may still divide better.
- That the dog divides the flock as the rules above say is only tested, against a slow model.

**A forecast** (site/src/rules/advice.stet)

- If you make a deal or a round-up and then turn the lights out, you get the night that was foreseen.
  With up to a million coins in the purse, every deal that you can make can be foreseen.
- Given the nights with and without the deal, a forecast has the true counts, and the true numbers of
  clients who settle and wake. If anyone wakes, it's marked as a warning.
- The summary beside the round-up's button is only tested.

**A stall's cause** (site/src/rules/stall.stet)

- A cause is given exactly when the client lies awake. It's "too few sheep" if every sheep in that
  bedroom has jumped, and never otherwise.
- A gap is blamed only if the closest must see more than have jumped. Too few friends, or a black
  sheep, is blamed only if that's all that holds some waiting sheep back. The choice between causes
  that are both true is only tested.

**A new game** (site/src/app.stet)

- Starting over waits for the player's yes. The proof doesn't rule out losing a game some other way.

**The playback** (site/src/rules/timing.stet)

- The count rises by one at the moment of each jump, and at no other time.
- The night's clock never passes two of a bedroom's jumps in one step. On a slow screen, it's held
  back just enough for that.
- A client is shown asleep from the jump that reaches the goal, and awake from when a needed jump
  doesn't come. Neither changes after that, and by morning both are the night's true outcome.

**The picture** (site/src/picture/)

These proofs cover what the game asks to have drawn, and not how it looks or where it goes.

- A bedroom's line-up has each of its sheep once, with her number at that fence, and a tag that says
  truly whether she'll jump or is the closest. Walking, dragging and leaping don't change her number.
- A sheep wears no number but that one. She has a scarf exactly when she's loyal, a charm when she's
  superstitious, and a crown when she's a leader. From 145 sheep in a bedroom, or 451 in the pasture,
  they stand too small for numbers, and their marks are only tested. So are the numbers on the card's
  and the market's pictures.
- Any leap is timed by the jumper's own turn, and a sheep who won't jump keeps her place all night.
- The thought bubble has the goal by day, and the count so far by night. Only the closest sheep gets
  the speech bubble.
- The chalkboard's caption is for its own bedroom's cause. It has a marker exactly when there's a
  closest sheep. Its bars, and which of them is marked, are only tested.
- No sheep in the line-up is left out of a frame, however many there are.
- Each frame has all six houses. A house is a stranger's until its client signs on. After that it's
  asleep while its client is shown asleep, and otherwise awake.

## What's checked as it runs

A saved game is read back only if it keeps the farm's rules, such as that no two sheep share an id.
Otherwise it counts as a save that can't be read.

## What's only tested

- That the page shows what the rules worked out. Page tests read back the figures, sentences and
  table, and sample the canvas for tags, chalkboard bars, rails, every house's windows, the client's
  eyes and who has the speech bubble.
- That a day tells of a win just when there has been one, that the winning night doesn't, and that a
  save that can't be read is told of and kept.
- That each sheep in a crowd of up to 999 has her own place in the picture. In a bedroom of 400 and a
  pasture of 999, each tag that's clear of other sheep is read from the pixels.
- Each sheep's coat, ribbon, scarf, charm and crown, from the pixels of the stage, her card and the
  small sheep in a crowd.
- The numbers on a flank and in the thought bubble. Fonts vary, so each is matched with the same
  number drawn another way, and told apart from wrong ones. Other lettering isn't read as words.
- That sheep are seen to cross the fence one at a time, in the run's order, as the count rises, and
  that the page shows every number on a slow screen.
- That the speech bubble is clear of every tag and charm and ends on the closest, in crowds of up to
  999. It's read from the pixels in bedrooms of 8, 15 and 400.
- That the gold ring leaves her charm whole, from the pixels, in bedrooms of 1, 30, 70 and 240.
- What the market and the help say of the fair, the prices that are struck through, what a screen
  reader is given, and that a save from before there were fairs opens at the fair's prices.
- The chalkboard's marker, from the pixels, and that its caption changes just when the cause does.
- That no deal is made at night, and that a sale or a move that wakes anyone is warned of.
- The market, prices, the news, the dog's fetching, saving, Undo and what the help says of it, two
  tabs at once, double clicks, dragging, the keyboard, and fitting a screen from 320 pixels wide.
- That a swipe scrolls and changes nothing, and that a drag moves just its own sheep whatever other
  fingers do. Touch is emulated in Chromium, and hasn't been tried on a real phone.
- That the night's picture and the win are in view, on screens from 320 by 320, and that the bottom
  bar is whole, at every 20 pixels of width.
- That every tab and reload has the same lots, even before the first deal, and that games differ.
- That one purchase can release over 200 sheep, and that the game can be won, each for three seeds.

Beside their proofs, the order of jumps and the closest are tested against a slow model, up to the
450 jumps that a client can ask for. The music runs in the tests, but nobody has listened to it.

## The code

In site/src/, rules/ is the game with no page, picture/ draws the canvas, and views/ has the markup.
game.stet holds the page's state, and words.stet most of its sentences.

It uses Stet's look, icons, dialogs, menus, toasts, data table and undo history. It leaves out
extra/sortable, since sheep are dragged on a canvas and have no order to choose. It leaves out
widgets/tabs, since the houses lie over the picture that they switch and include some that aren't
controls yet. It leaves out tooltips and shortcuts, since every effect is written beside its button
and there are no keys to learn.
