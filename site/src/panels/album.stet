// A page for each shell that the family has lived in.
import ../art/crab_art
import ../art/shell_art
import ../game
import ../rules/heirlooms { Heirloom }
import ../rules/pool { ShellId }
import ../words

pub view Album() {
  <section class="album" aria-label="Heirlooms">
    <p class="invitation">
      "Every shell remembers its tenants. Can you hand one down through all nine?"
    </p>
    <div class="pages">
      for heirloom in heirlooms.album(game.family) { <AlbumPage heirloom={heirloom}/> }
    </div>
  </section>
}

fn whereabouts(id: ShellId) -> Text {
  if game.family.resident(id) is some(crab) { return "Home to {crab.title}" }
  if game.ledge.has(id) { return "On the ledge" }
  is_ashore = game.season.finds.has(id) and game.log.size < game.season.visit
  if is_ashore { "Washed back up" } else { "Out with the tide" }
}

view AlbumPage(heirloom: Heirloom) {
  live shell = game.family.shells[heirloom.id]

  <article
    id="heirloom-{heirloom.id}"
    class="panel"
    class.vacant={game.family.is_vacant(heirloom.id)}
  >
    <span class="tag" class.gold={heirloom.crab_count() == 9}>
      {heirloom.crab_count().with_noun("crab", "crabs")}
    </span>
    <shell_art.Portrait shell={@shell}/>
    <h3>{@shell.title()}</h3>
    <small>"{@shell.size} mm · {words.features(@shell.species)}"</small>
    <p class="whereabouts">{whereabouts(heirloom.id)}</p>
    <ol aria-label="Tenants">
      for i, tenancy in heirloom.tenancies key i {
        <li>
          <crab_art.Portrait crab={tenancy.crab}/>
          "{tenancy.crab.title} "
          <small>{words.dates(tenancy)}</small>
        </li>
      }
    </ol>
  </article>
}
