// Choosing which spare to set out, and which shells stay on the ledge.
import ../art/shell_art
import ../game
import ../rules/pool { ShellId }
import ../rules/summer { ledge_places }
import ../words
import ./choice_card { ChoiceCard }

pub view SettingOut() {
  <div class="setting-out" role="radiogroup" aria-labelledby="spares-title">
    <p>
      <strong id="spares-title">"Set out a spare "</strong>
      <span class="muted">"to start a second chain when the find's has ended."</span>
    </p>
    <div class="options">
      <SpareOption id={none} name="No spare"><strong>"No spare"</strong></SpareOption>
      for id in game.ledge {
        <SpareOption id={id} name={game.pool.shells[id].title()}>
          <Particulars id={id}/>
        </SpareOption>
      }
    </div>
  </div>
}

view SpareOption(id: ShellId?, name: Str, children: view()) {
  <ChoiceCard
    class="spare"
    group="spare"
    name={name}
    described_by={if id is some(shell) { "particulars-{shell}" } else { none }}
    is_chosen={game.season.spare_out == id}
    on.choose={game.set_out(id)}
  >
    children()
  </ChoiceCard>
}

pub view Keeping() {
  <div class="keeping" role="group" aria-labelledby="ledge-title">
    <p>
      <strong id="ledge-title">"The ledge "</strong>
      <span id="places" class="muted">
        "has {game.ledge.size} of {ledge_places} places filled. A spare can start a second chain later."
      </span>
    </p>
    <ul>
      for id in game.season.keepable() { <Keepsake id={id}/> }
    </ul>
  </div>
}

view Keepsake(id: ShellId) {
  live title = game.pool.shells[id].title()
  live is_kept = game.ledge.has(id)

  <li class="spare" class.kept={@is_kept}>
    <Particulars id={id}/>
    <span class="fate">
      <button
        class="small"
        aria-label={if @is_kept { "Let go of the {@title}" } else { "Keep the {@title}" }}
        aria-describedby="particulars-{id}"
        on.click={if @is_kept { game.let_go(id) } else { game.keep(id) }}
      >
        if @is_kept { "Let go" } else { "Keep" }
      </button>
      <small>
        if @is_kept { "On the ledge" } else { "For the tide" }
      </small>
    </span>
  </li>
}

view Particulars(id: ShellId) {
  live shell = game.pool.shells[id]

  <shell_art.Portrait shell={@shell}/>
  <span class="particulars">
    <strong>{@shell.title()}</strong>
    <span id="particulars-{id}">
      <small>"{@shell.size} mm · {words.features(@shell.species)}"</small>
      if game.pool.is_too_small_for_anyone(id) { " " <em>"too small for anyone"</em> }
    </span>
  </span>
}
