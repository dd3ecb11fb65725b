// What can be done for a whole bedroom, or the whole lane, at once.
import icons { Icon }

import ../game
import ../rules/advice { Forecast, night_after, worth_fetching }
import ../rules/farm { rail_price }
import ../rules/night { Bedroom }
import ../state/deals
import ../words
import ./effect { Effect }
import ./price { Price }

pub view Tools(bedroom: Bedroom) {
  <div class="tools">
    <LowerFence bedroom={bedroom}/>
    <Fetch bedroom={bedroom}/>
    <Dismiss bedroom={bedroom}/>
  </div>
}

view LowerFence(bedroom: Bedroom) {
  live price = rail_price(bedroom.house)

  <div class="lower">
    <button
      disabled={bedroom.rails == 1 or @price > game.farm.coins}
      on.click={deals.make(:lower_fence(bedroom.house))}
    >
      <Icon name={icons.fence}/>"Lower the fence"
      if bedroom.rails > 1 { <Price coins={@price}/> }
    </button>
    if bedroom.rails > 1 {
      <Effect deal={:lower_fence(bedroom.house)}/>
    } else {
      <small class="muted">"Only one rail is left"</small>
    }
  </div>
}

view Fetch(bedroom: Bedroom) {
  live ids = worth_fetching(game.farm, bedroom)

  <div class="fetch">
    <button disabled={@ids.is_empty()} on.click={deals.make(:move(@ids, bedroom.house))}>
      <Icon name={icons.dog}/>
      if @ids.is_empty() { "Fetch from the pasture" } else { "Fetch {@ids.size} from the pasture" }
    </button>
    if @ids.is_empty() {
      <small class="muted">"The dog finds none that help"</small>
    } else {
      <Effect deal={:move(@ids, bedroom.house)}/>
    }
  </div>
}

view Dismiss(bedroom: Bedroom) {
  live ids = bedroom.run.waiting.map(it => it.id)

  <div class="dismiss">
    <button disabled={@ids.is_empty()} on.click={deals.make(:move(@ids, none))}>
      <Icon name={icons.trees}/>
      if @ids.is_empty() { "Put out to pasture" } else { "Put {@ids.size} out to pasture" }
    </button>
    <small class="muted">"Frees those who won’t jump here"</small>
  </div>
}

pub view RoundUp() {
  live trial = night_after(game.farm, :round_up)

  <div class="round-up">
    <button disabled={@trial is none} aria-describedby="gain" on.click={deals.round_up()}>
      <Icon name={icons.dog}/>"Round up the lane"
    </button>
    if @trial is some(night) and Forecast.of_round_up(game.night, night) is some(forecast) {
      <small id="gain" class="effect {forecast.tone().name}">{words.gain(forecast)}</small>
    } else {
      <small id="gain" class="muted">{words.no_gain}</small>
    }
  </div>
}
