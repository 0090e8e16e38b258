// Choosing today's find, and a spare to go with it.
import ../art/shell_art
import ../attention/dead_spot
import ../game
import ../rules/outcomes { Outcome }
import ../rules/plans
import ../rules/pool { ShellId }
import ../words
import ./chain { Chains }
import ./choice_card { ChoiceCard }
import ./ledge { SettingOut }

pub view Beach() {
  var hints_given = 0

  <section
    class="panel beach"
    id="beach"
    tabindex="-1"
    aria-labelledby="beach-title"
    aria-describedby={if game.season.refused is none { none } else { "refusal" }}
  >
    <header>
      <h2 id="beach-title">"On the beach"</h2>
      <p role="status">
        if @hints_given == 0 {
          "You can carry one shell home."
        } else {
          <mark id="hint">
            {words.hint(game.pool, game.ledge, game.best.plan, @hints_given > 1)}
          </mark>
        }
      </p>
    </header>
    if game.season.refused is some(id) and game.season.refusal() is some(refusal) {
      <p id="refusal">{words.apology(game.pool.shells[id], refusal)}</p>
    }
    <div class="finds" role="radiogroup" aria-label="Today's finds">
      for find in game.season.finds { <Find id={find}/> }
    </div>
    if not game.ledge.is_empty() { <SettingOut/> }
    <footer>
      <div class="forecast" role="status">
        if game.outcome is some(outcome) {
          <Forecast outcome={outcome}/>
        } else {
          <p><strong>"Pick a shell to see who would move."</strong></p>
          <p>"Whoever takes it leaves an old home for the next crab, and so on down the line."</p>
        }
      </div>
      <div class="choices">
        <button
          id={dead_spot.Button.bring_home.id}
          class="primary"
          disabled={game.outcome is none}
          on.click={game.bring_home()}
        >
          "Bring it home"
        </button>
        <button class="ghost" disabled={@hints_given > 1} on.click={@hints_given += 1}>
          if @hints_given == 0 { "Hint" } else { "Another hint" }
        </button>
      </div>
    </footer>
  </section>
}

view Find(id: ShellId) {
  live shell = game.pool.shells[id]

  <ChoiceCard
    class="find"
    group="find"
    name={@shell.title()}
    described_by="size-{id} features-{id}"
    is_chosen={game.season.choice == id}
    on.choose={game.choose(id)}
  >
    <shell_art.Portrait shell={@shell}/>
    <span>
      <strong>{@shell.title()}</strong>
      <span id="size-{id}">"{@shell.size} mm"</span>
    </span>
    <small id="features-{id}">{words.features(@shell.species)}</small>
    if not game.pool.tenants(id).is_empty() { <em>"Washed back up"</em> }
  </ChoiceCard>
}

view Forecast(outcome: Outcome) {
  live score = plans.score_of(outcome)

  <p class="verdict">
    <strong id="sum">
      "{@score.moved} would move + {@score.comfy} with room = {@score.pearls().with_noun("pearl", "pearls")}"
    </strong>
    if @score.pearls() == game.best.pearls {
      <span id="par" class="tag gold">"★ Today's best"</span>
    } else {
      <span id="par" class="tag">"{game.best.pearls} possible"</span>
    }
  </p>
  <Chains outcome={outcome} is_forecast={true}/>
}
