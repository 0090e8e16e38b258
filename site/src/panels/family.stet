// The list of crabs, where they're fed, and where each one's part in the chain is shown.
import icons { Icon }
import ../art/crab_art
import ../art/shell_art
import ../attention/tips { TipStop }
import ../game
import ../rules/crabs { Crab, Feature }
import ../rules/plans { snacks_per_visit }
import ../rules/pool { ShellId }
import ../words

// On a narrow screen, the forecast on the beach is out of sight while the crabs are being fed. So a
// bar at the window's foot repeats it.
pub live has_tally = not game.season.is_settled() and game.outcome is not none

pub view Family() {
  <section
    class="panel family"
    class.unstretched={not game.season.spares.is_empty()}
    aria-labelledby="family-title"
  >
    <header>
      <h2 id="family-title">"The family"</h2>
      if not game.season.is_settled() { <SnackTin left={game.season.snacks_left()}/> }
    </header>
    <p class="advice">
      "Crabs move only for more hearts, and the larger picks first. A snack adds 1 mm, which can change a crab's mind."
    </p>
    // The order is the morning's, so that a row doesn't jump away while it's being fed.
    <ol>
      for crab in game.season.morning.line_up() { <Member crab={crab}/> }
    </ol>
    if @has_tally and game.outcome is some(outcome) {
      <p id="tally">
        "Forecast: {plans.score_of(outcome).pearls()} of {game.best.pearls} possible pearls"
      </p>
    }
  </section>
}

view SnackTin(left: Int) {
  <p id="snacks" role="status">
    for snack in 0..snacks_per_visit {
      <span class="snack" class.eaten={snack >= left}><Icon name={icons.shrimp}/></span>
    }
    "{left.with_noun("snack", "snacks")} left"
  </p>
}

view Member(crab: Crab) {
  // The row takes the focus when its Undo button goes.
  <li id="member-{crab.name}" tabindex="-1" data-landmark="">
    <span class="face">
      <crab_art.Portrait crab={crab} fit={game.pool.opinion_of_home(crab).fit}/>
    </span>
    <div class="who">
      <p>
        <strong>{crab.title}</strong>" "<span class="size">"{game.pool.size_of(crab)} mm"</span>
      </p>
      <Likes crab={crab}/>
    </div>
    <div class="homes">
      <Home crab={crab} id={game.season.morning.home_of(crab)}/>
      if game.outcome is some(outcome) and outcome.has_moved(crab) {
        <span class="arrow" role="img" aria-label="moves to"><Icon name={icons.arrow_right}/></span>
        <Home crab={crab} id={outcome.after().home_of(crab)}/>
      } else if game.season.reason_to_stay(crab) is some(reason) {
        <p class="staying">"Stays put"<small>{words.excuse(reason)}</small></p>
      }
    </div>
    if not game.season.is_settled() { <Feeder crab={crab}/> }
  </li>
}

view Likes(crab: Crab) {
  <p class="likes">
    "likes "
    for i, feature in Feature.all key i {
      word = words.feature_of(crab.dream, feature)
      if i > 0 { " · " }
      if feature == crab.fussy_about { <b>{word}</b> } else { "{word}" }
    }
  </p>
}

view Home(crab: Crab, id: ShellId) {
  live shell = game.pool.shells[id]
  live opinion = game.pool.opinion(crab, id)
  live tip = "{@shell.title()}: {words.reasoning(crab, @shell, @opinion)}"

  <TipStop class="home" class.cramped={not @opinion.fit.is_comfy} tip={@tip}>
    <shell_art.Portrait shell={@shell}/>
    <span>
      <span>
        <b class="hearts">"♥{@opinion.hearts}"</b>" "<span class="fit">{@opinion.fit.label}</span>
      </span>
      " "
      <small>"{@shell.size} mm "<span class="species">{@shell.species.title}</span></small>
    </span>
  </TipStop>
}

view Feeder(crab: Crab) {
  live eaten = game.snacks_for(crab)

  <button
    class="feed"
    class.fed={@eaten > 0}
    aria-label="Feed {crab.title}"
    disabled={game.season.snacks_left() == 0}
    on.click={game.feed(crab)}
  >
    if @eaten > 0 { "+{@eaten}" } else { "Feed" }
  </button>
  if @eaten > 0 {
    <button
      class="link undo"
      aria-label="Undo a snack for {crab.title}"
      on.click={game.take_back_snack(crab)}
    >
      "Undo"
    </button>
  }
}
