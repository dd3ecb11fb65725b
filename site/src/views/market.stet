// The day's lots, each with what it would do for the place that's on the stage.
import ../game
import ../rules/farm { Deal, most_sheep }
import ../rules/market { Lot, days_until_fair }
import ../state/deals
import ../state/selection
import ../words
import ./effect { Effect }
import ./portrait { Portrait }
import ./price { Price }

pub view Market() {
  <section class="panel market" aria-label="Market" tabindex="-1">
    <header>
      <h2>"Market"</h2>
      <small class="muted">"Delivers to {words.destination(selection.shown)}"</small>
    </header>
    if words.fair_notice(days_until_fair(game.farm.night)) is some(notice) {
      <p class="fair">{notice}</p>
    }
    if game.farm.market.is_empty() {
      <p class="muted">"Sold out. The dealer is back tomorrow."</p>
    }
    <ul>
      for lot in game.farm.market key lot.breed { <Stall lot={lot}/> }
    </ul>
  </section>
}

view Stall(lot: Lot) {
  live deal = Deal.buy(lot.breed, selection.shown)
  live price = lot.price_on(game.farm.night)
  live has_room = game.farm.flock.size + lot.sheep.size <= most_sheep
  live title = words.lot_title(lot)

  <li>
    if lot.sheep.min_by(it => it.is_black) is some(nature) {
      <Portrait nature={nature} height={selection.height}/>
    }
    <div>
      <b>{@title}</b>
      <small class="about">{words.lot_conditions(lot, selection.height)}</small>
      if @has_room {
        <Effect deal={@deal}/>
      } else {
        <small>"A flock can’t pass {most_sheep}."</small>
      }
    </div>
    <span class="offer">
      if @price < lot.price {
        <span class="usual"><span class="sr-only">"Usual price "</span><s>{lot.price}</s></span>
      }
      <button
        class="small"
        aria-label="Buy {@title}"
        aria-description={words.lot_price(@price, lot.price)}
        disabled={@price > game.farm.coins or not @has_room}
        on.click={deals.make(@deal)}
      >
        "Buy" <Price coins={@price}/>
      </button>
    </span>
  </li>
}
