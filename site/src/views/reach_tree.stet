// A tree of hosts and paths, with a colored lane for each cookie beside the rows that it reaches.
import icons { Icon }
import extra/tree_view
import extra/viewers/trees
import ../rules/address { Address }
import ../rules/cookie { Cookie }
import ../rules/history { History }
import ../rules/reach { Pick, Place }
import ./parts { CookieLink, hue, name_of }

pub view Reach(history: History, asked: Address?, on.pick: Place) {
  <section id="reach" aria-labelledby="reach-title">
    <h2 id="reach-title">"How far each cookie reaches"</h2>
    if history.jar.cookies.is_empty() {
      <p class="empty">"Once a cookie is accepted, its hosts and paths are drawn here."</p>
    } else {
      <div class="panel">
        <div class="scroller">
          <Chart history={history} asked={asked} on.pick={on.pick(value)}/>
        </div>
        <small class="muted">
          "This goes by Domain and Path alone. Pick a row to try a request there, with all the rules."
        </small>
      </div>
    }
  </section>
}

view Chart(history: History, asked: Address?, on.pick: Place) {
  var last_pick: Pick? = none
  live asked_id = asked.map(to => Place(to.host, to.path).id())
  live senders = history.entries.map(entry => entry.sender.address)
  live typed = reach.address_to_draw(history.jar.cookies, @senders, asked, @last_pick)
  live places = reach.places(history.jar.cookies, @senders, @typed)
  live outline =
    trees.from_records(@places, place => item_for(place), place => place.parent(@places)?.id())

  // The tree isn't given a selection, since it would scroll the page there at every keystroke.
  live tree = tree_view.tree(@outline, selects_branches: true, on.select: pick_row(value))

  fn pick_row(id: Text) {
    place = find(@places, id) else return
    @last_pick = Pick { id, typed: @typed }
    on.pick(place)
  }

  <div class="chart" style.--lanes={history.jar.cookies.size}>
    <div class="names">
      for held in history.jar.cookies key held.number {
        <CookieLink history={history} number={held.number} name={held.name}/>
      }
    </div>
    <tree_view.Rows tree={@tree} label="Hosts and paths" class="places">
      view row(it) {
        place = find(@places, it.id) else return
        <tree_view.TreeRow tree={@tree} row={it} class="place">
          <Label place={place} name={it.label} is_asked={it.id == @asked_id}/>
          <Lanes place={place} cookies={history.jar.cookies}/>
        </tree_view.TreeRow>
      }
    </tree_view.Rows>
  </div>
}

fn item_for(place: Place) -> trees.Item {
  label = if place.path == "/" { place.host } else { place.path }
  trees.Item { id: place.id(), label, starts_open: true }
}

fn find(places: [Place], id: Str) -> Place? { places.first_where(place => place.id() == id) }

view Label(place: Place, name: Str, is_asked: Bool) {
  is_host = place.path == "/"

  <span class="label" class.host={is_host} class.asked={is_asked} class.made-up={place.is_made_up}>
    <Icon name={if is_host { icons.globe } else { icons.folder }}/>
    <span class="name" data-tip={place.id()}>{name}</span>
    if is_asked {
      <span class="badge primary">"request"</span>
    } else if place.is_made_up and is_host {
      <small class="wide-only">"any subdomain"</small>
    }
  </span>
}

view Lanes(place: Place, cookies: [Cookie]) {
  <span class="lanes">
    for held in cookies key held.number {
      if place.is_reached_by(held) {
        <span
          class="lane reached"
          style.--hue={hue(held.number)}
          data-tip="{name_of(held.name)} reaches {place.id()}"
        >
          {held.number}
        </span>
      } else {
        <span class="lane"></span>
      }
    }
  </span>
}
