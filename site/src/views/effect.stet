// What a deal would do to tonight's count in one bedroom, and whom it would settle or wake.
import ../game
import ../rules/advice { Forecast, night_after }
import ../rules/farm { Deal }
import ../words

pub view Effect(deal: Deal) {
  live trial = night_after(game.farm, deal)

  house = game.shown else return
  night = @trial else return
  forecast = Forecast.of(house, game.night, night) else return

  <small class="effect {forecast.tone().name}">{words.effect(forecast)}</small>
}
