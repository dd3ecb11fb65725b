// A menu of the other places to which some sheep can be sent, each with its forecast.
import icons { Icon }
import widgets/menus

import ../game
import ../rules/street { House }
import ../state/deals
import ../state/selection
import ./effect { Effect }

pub view Send(ids: List<Int>) {
  <menus.Menu class="small send" disabled={ids.is_empty()}>
    view label() { "Send to" <Icon name={icons.chevron_down}/> }
    if selection.shown is not none { <Entry ids={ids} to={none}/> }
    for house in House.all[..game.farm.fences.size] {
      if house == selection.shown { continue }
      <Entry ids={ids} to={house}/>
    }
  </menus.Menu>
}

// The pasture has no count, so its entry gives that of the bedroom they'd leave.
view Entry(ids: List<Int>, to: House?) {
  live name = to?.client else "The pasture"
  live number = if to is some(house) { Int(house) + 1 } else { 0 }

  <menus.MenuItem
    aria-label={@name}
    aria-describedby="sent-{@number}"
    on.click={deals.send(ids, to)}
  >
    <span class="entry">
      <span>{@name}</span>
      <Effect id="sent-{@number}" deal={:move(copy ids, to)} elsewhere={to}/>
    </span>
  </menus.MenuItem>
}
