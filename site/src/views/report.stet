// The night's counts as they rise, and then the morning's accounts.
import ../game
import ../rules/farm { is_a_win, newcomer }
import ../rules/night { Bedroom }
import ../rules/timing { Progress }
import ../state/best
import ../state/playback
import ../words

// Its buttons take the focus, so that Enter leads on. That scrolls the page to them, so it's then
// brought back to what the player should see: the picture by night, and a win in the morning.
pub view Report(elapsed: Int) {
  <section class="panel report" aria-label="Tonight" on.mount={Window.scroll_into_view("stage")}>
    <header>
      if playback.is_morning {
        <h2>"The morning after"</h2>
      } else {
        <h2>"All through the night"</h2>
        <button class="small" autofocus on.click={playback.skip_to_morning()}>
          "Skip to morning"
        </button>
      }
    </header>
    if playback.is_morning and game.farm.won_on is none and is_a_win(game.night) { <Victory/> }
    <ul>
      for bedroom in game.night.bedrooms {
        <Line bedroom={bedroom} progress={Progress(bedroom.run, elapsed)}/>
      }
    </ul>
    if playback.is_morning { <Accounts/> }
  </section>
}

view Line(bedroom: Bedroom, progress: Progress) {
  <li class="state-{progress.state.name}">
    <b>{bedroom.house.client}</b>
    <span class="outcome">
      match progress.state {
        :counting => "{progress.count} of {bedroom.run.goal}"
        :asleep => "Asleep, and pays {bedroom.payment()}"
        :awake => "Awake at {progress.count} of {bedroom.run.goal}"
      }
    </span>
    <div class="bar"><div style.width="{100 * progress.count / bedroom.run.goal}%"></div></div>
    if progress.state == :awake { <small>{words.explanation(bedroom.run)}</small> }
  </li>
}

view Victory() {
  <div class="victory" role="status">
    <h2 id="victory" on.mount={Window.scroll_into_view("victory")}>"The whole lane slept!"</h2>
    <p>
      "You did it in {game.farm.night.with_noun("night", "nights")}, and {game.night.jumps()} sheep "
      "jumped tonight. "
      if best.nights is some(nights) { {words.best(nights)} }
    </p>
    <button class="primary" on.click={_ = await game.offer_new_game()}>"Play again"</button>
  </div>
}

view Accounts() {
  live accounts = game.farm.accounts(game.night)

  <dl class="accounts">
    <div><dt>"Fees"</dt><dd>"+{@accounts.fees}"</dd></div>
    if @accounts.hay > 0 { <div><dt>"Hay"</dt><dd>"−{@accounts.hay}"</dd></div> }
    if @accounts.gift > 0 {
      <div><dt>"Gran takes pity on you"</dt><dd>"+{@accounts.gift}"</dd></div>
    }
    <div class="total"><dt>"In your purse"</dt><dd>{game.coins.with_commas()}</dd></div>
  </dl>
  if newcomer(game.night) is some(house) {
    <p class="newcomer">
      "Word gets round. {house.client} signs on, and needs about {house.goal} sheep a night."
    </p>
  }
  <button class="primary" autofocus on.click={begin_day()}>"Start the next day"</button>
}

// The button that was pressed goes away, so the focus moves to the new day's news.
fn begin_day() {
  game.begin_day()
  Window.focus("news")
}
