// What a deal would do to tonight's count in one bedroom, and whom it would settle or wake.
import ../game
import ../rules/advice { Forecast, night_after }
import ../rules/farm { Deal }
import ../rules/street { House }
import ../state/selection
import ../words

// With no `elsewhere`, the count is that of the bedroom on the stage.
pub view Effect(deal: Deal, elsewhere: House? = none, ...small) {
  live trial = night_after(game.farm, deal)

  house = (if elsewhere is none { selection.shown } else { elsewhere }) else return
  night = @trial else return
  forecast = Forecast.of(house, game.night, night) else return

  <small class="effect {forecast.tone().name}" ...>{words.effect(forecast)}</small>
}
