// A page for each shell that the family has lived in.
import ../art/crab_art
import ../art/shell_art
import ../game
import ../rules/heirlooms { Heirloom }
import ../rules/pool { ShellId }
import ../words

pub view Album() {
  <section class="album" aria-label="Heirlooms">
    <p class="invitation">
      "Every shell remembers its tenants. Can you hand one down through all nine?"
    </p>
    <p id="asking" class="invitation">
      if game.season.is_tide_to_come() {
        "Ask for one, and the next tide brings it as a fourth find, if it's not a home or a spare and somebody wants it."
      } else {
        "No shell can be asked for, since no tide is to come after the last visit."
      }
    </p>
    <div class="pages">
      for heirloom in heirlooms.album(game.pool) { <AlbumPage heirloom={heirloom}/> }
    </div>
  </section>
}

view AlbumPage(heirloom: Heirloom) {
  live shell = game.pool.shells[heirloom.id]

  <article
    id="heirloom-{heirloom.id}"
    data-landmark=""
    class="panel"
    class.vacant={game.pool.is_vacant(heirloom.id)}
  >
    <span class="tag" class.gold={heirloom.crab_count() == 9}>
      {heirloom.crab_count().with_noun("crab", "crabs")}
    </span>
    <shell_art.Portrait shell={@shell}/>
    <h3>{@shell.title()}</h3>
    <small>"{@shell.size} mm · {words.features(@shell.species)}"</small>
    <p class="whereabouts">{words.whereabouts(game.shown, game.pool, heirloom.id)}</p>
    if game.season.is_tide_to_come() { <Request id={heirloom.id}/> }
    <ol aria-label="Tenants">
      for i, tenancy in heirloom.tenancies key i {
        <li>
          <crab_art.Portrait crab={tenancy.crab}/>
          "{tenancy.crab.title} "
          <small>{words.dates(tenancy)}</small>
        </li>
      }
    </ol>
  </article>
}

view Request(id: ShellId) {
  live is_asked = game.season.request == id
  live label = if @is_asked { "Take back the request" } else { "Ask the tide for it" }

  if @is_asked { <strong class="asked">"Asked for"</strong> }
  <button
    class="small"
    aria-label="{@label}: {game.pool.shells[id].title()}"
    aria-describedby={if @is_asked { "prospects" } else { none }}
    on.click={game.ask_for(if @is_asked { none } else { id })}
  >
    {@label}
  </button>
  if @is_asked {
    <small id="prospects">{words.prospects(game.pool, game.ledge, id)}</small>
  }
}
