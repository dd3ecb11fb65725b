// A menu of the other places to which some sheep can be sent.
import icons { Icon }
import widgets/menus

import ../game
import ../rules/street { House }

pub view Send(ids: List<Int>) {
  <menus.Menu class="small send" disabled={ids.is_empty()}>
    view label() { "Send to" <Icon name={icons.chevron_down}/> }
    if game.shown is not none {
      <menus.MenuItem on.click={game.make(:move(ids, none))}>"The pasture"</menus.MenuItem>
    }
    for house in House.all[..game.farm.fences.size] {
      if house == game.shown { continue }
      <menus.MenuItem on.click={game.make(:move(ids, house))}>{house.client}</menus.MenuItem>
    }
  </menus.Menu>
}
