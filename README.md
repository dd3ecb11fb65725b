# Sheep for the Sleepless

This is a game in a web page. You hire out sheep for the six insomniacs of Lullaby Lane to count,
and no sheep will jump the fence until she has seen enough others go first. One cheap sheep in the
right place can release hundreds, and selling the wrong one can wake the whole street. You win by
getting every house asleep on the same night, in as few nights as you can. A plain strategy takes
about twenty.

## Starting it

The game is written in Stet, whose pages are experimental, and it has been tried only in Chromium.
You need `stet`, and Node 22.15 or later. Run this in the project's top folder, and then open
http://127.0.0.1:8080 in your browser.

    stet run --watch

These two check the game. The first takes about a minute. The second takes about five, and needs
Chromium.

    stet prove
    stet test

## Your first day

1. You start with eight sheep, 45 coins and one client, Mrs Crumb, who needs to count eight. Each
   sheep wears the number of others that she must see jump first.
2. Under the picture, the page says "Stalls at 3 of 8". Mabel is on the card because she's the
   closest to going. She must see four jump, and sees only three.
3. Press **Train to 3** on her card, which costs 4 coins. Mrs Crumb's sign now reads 8/8, and you
   have 41 coins left.
4. Press **Lights out**, and then watch the night or press **Skip to morning**.
5. The fees are 45, and your purse has 86. The report says "Word gets round. Young Tobias signs on,
   and needs about 16 sheep a night."
6. Press **Start the next day**, and you're looking into his bedroom, which has no sheep yet.

## How to play

By day you make deals. A deal is a purchase, a sale, a lesson, a move, a lower fence or a round-up.
A forecast beside a deal's button says what it would do for tonight, before you make it.

- Click a house or the pasture to put it on the stage, which is the large picture. What you buy at
  the market is delivered there.
- Click a sheep to see her card, where you can train or sell her. Drag her to a house to move her.
- Use the flock book to deal in many sheep at once, or to play by the keyboard. If you tick one
  sheep alone, you see her card.
- Use the buttons under the picture to lower a fence, or to have the dog fetch sheep from the
  pasture. **Round up the lane** has him divide the whole flock.

When you're ready, press **Lights out**. The game is saved in your browser as you go.

## The rules

### Jumping

- A sheep jumps only once her displayed conditions are met, and she works in one bedroom a night.
  The count rises by exactly one per jump.
- A sheep's wariness is how many she must see jump at the lowest fence. Each rail above the first
  adds 20% to that. Thunder adds 10%, and a full moon takes 10% off. The result is rounded down.
- A loyal sheep counts only her friends, who wear the same ribbon. A superstitious one won't go
  straight after a black sheep, but will once a white one has gone.
- Of several willing sheep, the wariest goes next, and the longest owned breaks a tie. A run ends
  when the client sleeps, so the boldest are the ones left to spare.

### When a flock stalls

- The game names the sheep closest to going. She's the one who is short of the fewest further jumps,
  and the longest owned breaks a tie. If every sheep has jumped, there's no closest, and the page
  says how many more are needed.
- The chalkboard marks the closest sheep's bar, and its caption gives the cause. That's too few
  sheep if all have jumped, and a gap if the closest wouldn't go even were no sheep loyal or
  superstitious. Otherwise it's too few friends or a black sheep, whichever holds back the closest
  of those who have seen their number jump. So it never blames a gap unless a bar stands above the
  stairs.
- The speech bubble's tail points to the closest, and the bubble covers no sheep's number or charm.
  The gold ring round the sheep on the card breaks off where it would cross her own charm.

### Clients and the purse

- A client pays on falling asleep, which takes one unbroken run. The next house signs on once the
  newest client has slept.
- A client who lies awake paces the floor, which makes the next house along need a quarter more
  sheep. That's how one sale can wake a whole street. An espresso also adds a quarter, and doubles
  the fee. Cocoa takes a quarter off.
- Hay costs a coin a night for each full ten sheep, and what can't be paid is forgiven. After a
  night when nobody pays, Gran sends 15 coins.

### Deals

- Deals are made only by day. None raises your coins plus what the flock would sell for, so only
  nights make you richer.
- A flock can't pass 999.
- A lesson takes a quarter, rounded up, off a sheep's wariness.
- With black sheep about, the fixed order of jumps means that a lesson, a lower fence or a purchase
  can shorten a run. It's rare, and the forecast warns of it.

### The market and the fair

- A lot's usual price is what its sheep would sell for, plus its breed's markup, rounded up. That's
  100% for a bold leader, 30% for black leaders, 90% for keen sheep, 70% for followers, 10% for a
  family, 25% for superstitious sheep and 15% for timid ones.
- It's a fair day when the page reads Night 5, 10, 15 and so on, also after a win, and also in a
  game that was saved before there were fairs. The market says "Fair day: a fifth off" on the day,
  and "The fair is tomorrow" on the day before.
- At the fair the dealer takes a fifth off each lot's usual price, and what he takes off is rounded
  down. **He never goes below what the lot's sheep would sell for,** so a family or timid sheep
  usually get less than a fifth off.
- A Buy button has the day's price, which decides whether the lot can be afforded, and is just what
  the purchase takes. A usual price that's higher is struck through beside it, or just over it on a
  narrow phone. A screen reader is told which is which.

### The dog

- To fetch, the dog tries the whole pasture at once, and brings those who would jump if the count
  would rise. So a black sheep in the pasture can hide one who would help alone.
- To round up, he goes along the clients from the first, and at each tries all the sheep not yet
  placed, at tonight's fence and goal. The goal includes pacing if he passed over the house before.
  If the client would sleep, the jumpers stay. If not, he passes the house over. All who are left go
  to the first house that he passed over, or to the pasture if there's none.
- A round-up is offered if the night that would really follow has higher fees, or has the same
  sleepers and a higher count for the first wakeful client. So it never lowers tonight's fees.
  Otherwise, and straight after a round-up, the page says that the dog can't do better.
- A round-up is one free deal, and changes nothing but where sheep are. The stage then shows the
  first wakeful client's bedroom, or stays put if all would sleep.
- **A player can sometimes divide better.** The dog tries just one division, and never saves a sheep
  for a later house. He'll spend the only leader on Mrs Crumb, though Young Tobias pays more.

### Forecasts

- What a forecast says of a count, the fees, and who settles or wakes is what the night then brings.
  To settle is to put to sleep someone who would have lain awake.
- A "Send to" entry gives the count of the bedroom that the sheep would go to, and the pasture's
  entry that of the one they'd leave. A round-up gives the fees if they'd rise, and otherwise the
  first wakeful client's count. Any other deal gives the count of the bedroom on the stage.
- After the count come ", asleep" if it settles that client, ", settles 2 others" and ", wakes 1
  client", each only if true.
- A forecast that wakes anyone looks like a warning, and that includes the round-up's. Otherwise one
  that settles anyone looks like good news, even if the count falls because the pacing has stopped.
- A sale, or a move by menu or drag, warns afterwards if it has woken anyone.

### Winning

- The game is won on the first night that all six clients sleep, and it can go on after that. Your
  best is the fewest nights in which you've won a game.
- While the winning night plays, the help gives your best as it was that evening.
- On every day after a win, a line beside the news gives the night of that game's first win, and
  your best. That counts this game, even if the saved best has gone. A new game has no such line.

### Undo

- Undo takes back the day's deals. Lights out, a reload or a deal in another tab ends it.

### Saving and tabs

- A night is settled and saved at lights out, so a reload skips the show and changes nothing else.
- Tabs share one game. A tab that has fallen behind refuses a deal or lights out, and catches up. If
  two tabs deal within a few milliseconds of each other, one deal may be lost.
- Neither a reload nor Undo changes a day's lots or what they cost, from the very first day. Before
  anything is saved, or after a save that can't be read, every tab has the same new game, whose seed
  is kept as `spare_seed`. **That needs the browser's storage.** If it's refused, or has no room for
  the seed, each load draws another game.
- If the page opens on a save that it can't read, it starts a new game, and says so until the first
  deal, lights out or New game. The old text then moves to `farm.unread` in the browser's storage,
  or to `farm.unread.2` and so on if that's taken. Your best is kept.
- Each save is checked as it's read, and counts as one that can't be read if it breaks the farm's
  own rules, such as that no two sheep share an id. Nothing else is checked in a save that's edited
  by hand to figures that play can't reach. With the largest possible purse it loads, and then
  Lights out fails, until New game.

### Touch

- A swipe that begins on the picture scrolls the page, and changes neither the farm nor the card.
  But **by day, a touch that begins on a sheep is a drag,** and doesn't scroll. At night a swipe
  from anywhere scrolls.
- A drag moves only the sheep that it began on, and only to where that finger lets go. Meanwhile
  other fingers pick up, carry and drop nothing.
- If the browser takes a touch over, nobody moves. It does so for a pinch, which is two fingers that
  are down before either moves.

### Small screens

- Lights out brings the whole picture into view, clear of the bottom bar, on any screen of at least
  320 pixels each way. On a short screen the picture is smaller, by day too.
- On the morning of a game's first win, "The whole lane slept!" is brought into view.
- Enter skips the night, and then starts the next day, even if those buttons are off the screen.
- The purse and the four buttons are whole from 320 pixels wide, for any purse below a million.
- On a narrow screen the houses have short names, and the flock book's columns as far as "Tonight"
  are in view. The book scrolls sideways for the rest.

## What's proved

`stet prove` shows that these hold for every flock, fence and deal, unless the page stops with an
error. They're about what the game works out. That the page shows those answers, in the right words
and for the right deal, bedroom and moment, is only tested. So are saving, reloading and Undo.

**A night** (site/src/rules/)

- Every sheep that jumps had her conditions met by those before her, at that bedroom's fence. A run
  stops short only if no waiting sheep's conditions are met.
- The wariest willing sheep goes next, and the longest owned breaks a tie.
- A bedroom's jumpers and waiters are exactly the sheep who were sent there. No sheep jumps twice,
  or in two of a night's bedrooms, and no two sheep share an id.
- A run's count is its number of jumps, and it never goes past the client's goal.
- A stalled run with sheep left always has a closest, and no waiting sheep could go after fewer
  further jumps than she could. The longest owned breaks a tie.
- A house is disturbed exactly when the one before it lies awake.
- The sums for rails, weather, pacing, drinks, lessons and hay are those in the rules above.
- The purse changes overnight by the fees of the clients who slept, less hay, plus Gran's gift if
  nobody paid. It's never below zero.
- A night changes no sheep and no fence. The next house signs on exactly when the newest client has
  slept, and the game is won on the first night that all six sleep.

**A deal** (site/src/rules/farm.stet and market.stet)

- A purchase, sale, lesson, move or lower fence goes through exactly when it's on offer and can be
  paid for, at just that day's price.
- It changes only the purse and the sheep, lot or fence that it names. A purchase adds just that
  lot's sheep, in the place they were sent, as the newest of the flock.
- A refused deal changes nothing, and no deal raises your coins plus what the flock would sell for.
- A lesson or a lower fence never raises the number that a sheep must see. It can change who goes
  when, so with black sheep about it can still shorten a run, as the forecast then shows.
- The usual price of each lot that the dealer stocks is its sheep's resale price plus its breed's
  markup, rounded up. Which lots he brings each day, the markups themselves, and what sheep sell for
  and lessons cost are only tested.
- A lot has its usual price except on the day before every fifth night. Then a fifth, rounded down,
  comes off, but only as far as its sheep's resale price. Of the lots that the dealer stocks, that
  limit can affect only a family and timid sheep.
- No deal changes what another lot costs. That a reload and Undo don't is only tested.

**A round-up** (site/src/rules/dog.stet and farm.stet)

- It's free, and changes nothing in the farm but where sheep are.
- It goes through exactly when the night after the dog's division has higher fees, or has the same
  fees and sleepers and a higher count for the first wakeful client. So it never lowers tonight's
  fees, which is checked on every call.
- A second round-up straight after the first is refused. A player may still divide better.
- That the dog divides the flock as the rules above say is only tested, against a slow model.

**A forecast** (site/src/rules/advice.stet)

- If you make a deal or a round-up and then turn the lights out, you get the night that was
  foreseen. With up to a million coins in the purse, every deal that you can make can be foreseen.
- Given the nights with and without the deal, a forecast has the true counts and fees, and the true
  numbers of clients who settle and wake. If anyone wakes, it's marked as a warning.
- The summary beside the round-up's button is made from such a forecast. Whose count it gives, the
  sum of those who settle, and whether it speaks of the fees or the count are only tested.

**A stall's cause** (site/src/rules/stall.stet)

- A cause is given exactly when the client lies awake. It's "too few sheep" if every sheep in that
  bedroom has jumped, and never otherwise.
- A gap is blamed only if the closest must see more than have jumped. Too few friends, or a black
  sheep, is blamed only if that's all that holds some waiting sheep back. The choice between causes
  that are both true is only tested.

**A new game** (site/src/app.stet)

- Starting over waits for the player's yes. The proof doesn't rule out losing a game some other way.

**The playback** (site/src/rules/timing.stet)

- The count rises by one at the moment of each jump, and at no other time.
- The night's clock never passes two of a bedroom's jumps in one step. On a slow screen, it's held
  back just enough for that.
- A client is shown asleep from the jump that reaches the goal, and awake from when a needed jump
  doesn't come. Neither changes after that, and by morning both are the night's true outcome.

**The picture** (site/src/picture/)

These proofs cover what the game asks to have drawn, and not how it looks or where it goes.

- A bedroom's line-up has each of its sheep once, with her number at that fence, and a tag that says
  truly whether she'll jump or is the closest. Walking, dragging and leaping don't change her
  number.
- A sheep wears no number but that one. She has a scarf exactly when she's loyal, a charm when she's
  superstitious, and a crown when she's a leader. From 145 sheep in a bedroom, or 451 in the
  pasture, they stand too small for numbers, and their marks are only tested. So are the numbers on
  the card's and the market's pictures.
- Any leap is timed by the jumper's own turn, and a sheep who won't jump keeps her place all night.
- The thought bubble has the goal by day, and the count so far by night. Only the closest sheep gets
  the speech bubble.
- The chalkboard's caption is for its own bedroom's cause. It has a marker exactly when there's a
  closest sheep. Its bars, and which of them is marked, are only tested.
- No sheep in the line-up is left out of a frame, however many there are.
- Each frame has all six houses. A house is a stranger's until its client signs on. After that it's
  asleep while its client is shown asleep, and otherwise awake.

## What's only tested

`stet test` tries these on chosen and generated cases, so a case that it doesn't try could be wrong.

**The rules.** The tests check the market's lots, the prices, the news and the dog's fetching. For
three seeds each, they show that one purchase can release over 200 sheep, and that the game can be
won. Beside their proofs, the order of jumps and the closest are compared with a slow model, up to
the 450 jumps that a client can ask for.

**What the page says.** The tests read back the figures, the sentences and the flock book, to see
that the page shows what the rules worked out. They check what the market and the help say of the
fair, which prices are struck through, and what a screen reader is given. They check that a day
tells of a win just when there has been one, and that the winning night doesn't.

**Deals and Undo.** The tests check that no deal is made at night, that a double click makes one
deal, and that a sale or a move that wakes anyone is warned of. They also check Undo, and what the
help says of it.

**Saving and tabs.** The tests save, reload and play in two tabs at once. They check that a save
that can't be read is told of and kept, and that one from before there were fairs opens at the
fair's prices. They check that every tab and reload has the same lots, even before the first deal,
and that games differ.

**The picture.** The tests read most of these from the canvas's pixels.

- They look at the tags, the rails, every house's windows and the client's eyes.
- They look at the chalkboard's bars and marker, and see that its caption changes just when the
  cause does.
- They look at each sheep's coat, ribbon, scarf, charm and crown, on the stage, on her card and
  among the small sheep of a crowd.
- They read the numbers on a flank and in the thought bubble. Fonts vary, so each is matched with
  the same number drawn another way, and told apart from wrong ones. Other lettering isn't read as
  words.
- They work out that each sheep in a crowd of up to 999 has her own place. In a bedroom of 400 and a
  pasture of 999, they read each tag that's clear of other sheep.
- They work out that the speech bubble is clear of every tag and charm, and ends on the closest, in
  crowds of up to 999. They see who has the bubble, and look at it in bedrooms of 8, 15 and 400.
- They see that the gold ring leaves her charm whole, in bedrooms of 1, 30, 70 and 240.
- They check that sheep cross the fence one at a time, in the run's order, as the count rises, and
  that the page shows every number on a slow screen.

**The mouse, the keyboard and touch.** The tests click, drag and play by the keyboard. They check
that a swipe scrolls and changes nothing, and that a drag moves just its own sheep whatever other
fingers do. Touch is emulated in Chromium, and hasn't been tried on a real phone.

**Small screens.** The tests check that the page fits a screen from 320 pixels wide, and that the
bottom bar is whole at every 20 pixels of width. They check that the night's picture and the win are
in view, on screens from 320 by 320.

**The music** runs in the tests, but nobody has listened to it.

## A guide to the code

The code is in site/src/, and the paths below start there.

- **rules/** is the game with no page. Begin at farm.stet, which has all that a game remembers and
  every deal. advice.stet has the forecasts.
- **game.stet** has the farm that's on the screen, and the turns of a game: lights out, a new day
  and a new game.
- **state/** has the rest of what the page knows. saving.stet keeps the farm, seeds.stet the spare
  seed, and best.stet the player's best. playback.stet plays the night, selection.stet says what's
  on the stage and the card, and deals.stet makes deals and undoes them.
- **picture/** draws the canvas, starting from stage.stet. The places of a sheep's tag and charm are
  in emblems.stet, and the fence's is in room.stet.
- **views/** has the markup, which app.stet puts together. There, stage.stet paints each frame, and
  hand.stet follows the mouse and the fingers. The views use Stet's look, icons, dialogs, menus,
  toasts and data table. They need no sortable list, since sheep have no order to choose, and no
  tooltips or shortcuts, since every effect is written out and there are no keys to learn. The
  houses aren't tabs, since they lie over the picture and some aren't controls yet.
- **words.stet** has most of the page's sentences, names.stet names the sheep, and music_box.stet
  plays the tune.

Most tests are beside the file that they check, so state/saving.tests has the lost saves and the
first market, and game.tests has New game. A subject that spans several files has its own:
tabs.tests, undo.tests, double_press.tests, winning.tests, layout.tests and views/touch.tests. You
can run one file alone.

    stet test site/src/undo.tests

What the tests share is in helpers/, apart from the builders of farms, which are in rules/farm.fakes
because they set a farm's fields. The spec functions, the slow models and the tests' own
measurements repeat some of the code on purpose, so that one slip can't change both. Keep them apart
from it.
