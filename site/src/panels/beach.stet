// Choosing today's find.
import ../art/shell_art
import ../game
import ../rules/exchange { Exchange }
import ../rules/plans
import ../rules/pool { ShellId }
import ../words

pub view Beach() {
  <section class="panel beach" id="beach" tabindex="-1" aria-labelledby="beach-title">
    <header>
      <h2 id="beach-title">"On the beach"</h2>
      <p>"You can carry one shell home."</p>
    </header>
    <div class="finds" role="radiogroup" aria-label="Today's finds">
      for find in game.season.finds { <Find id={find}/> }
    </div>
    <footer>
      <div class="forecast" role="status">
        if game.outcome is some(outcome) {
          <Forecast outcome={outcome}/>
        } else {
          <p><strong>"Pick a shell to see who would move."</strong></p>
          <p>"Whoever takes it leaves an old home for the next crab, and so on down the line."</p>
        }
      </div>
      <div class="choices">
        <button class="primary" disabled={game.outcome is none} on.click={game.bring_home()}>
          "Bring it home"
        </button>
      </div>
    </footer>
  </section>
}

view Find(id: ShellId) {
  live shell = game.family.shells[id]

  <label class="find">
    <input
      type="radio"
      name="find"
      aria-label={@shell.title()}
      aria-describedby="find-{id}"
      checked={game.season.choice == id}
      on.change={game.choose(id)}
    />
    <shell_art.Portrait shell={@shell}/>
    <span id="find-{id}">
      <strong>{@shell.title()}</strong>
      <span>"{@shell.size} mm"</span>
      <small>{words.features(@shell.species)}</small>
    </span>
    if not game.family.tenants(id).is_empty() { <em>"Washed back up"</em> }
  </label>
}

view Forecast(outcome: Exchange) {
  live score = plans.score_of(outcome)

  <p class="verdict">
    <strong id="sum">
      "{@score.moved} would move + {@score.comfy} with room = {@score.pearls().with_noun("pearl", "pearls")}"
    </strong>
    if @score.pearls() == game.best.pearls {
      <span id="par" class="tag gold">"★ Today's best"</span>
    } else {
      <span id="par" class="tag">"{game.best.pearls} possible"</span>
    }
  </p>
}
