// What came of today's find.
import ../attention/dead_spot { DeadSpot }
import ../attention/place
import ../game
import ../rules/outcomes { Outcome }
import ../rules/summer { Entry }
import ../words
import ./chain { Chains }
import ./ledge { Keeping }

pub view Result(outcome: Outcome, entry: Entry) {
  // The focus starts here and not on a button, since a late Enter would press that.
  <section
    class="panel result"
    tabindex="-1"
    autofocus={not place.is_elsewhere and not game.season.is_over()}
    aria-labelledby="result-title"
    aria-describedby="earned aftermath"
  >
    <header>
      <h2 id="result-title">{words.headline(entry.score.moved, outcome.has_two_chains())}</h2>
      <span id="earned" class="tag" class.gold={entry.is_perfect()}>
        if entry.is_perfect() { "★ " }
        "{entry.score.pearls()} of {entry.best} possible pearls"
      </span>
    </header>
    <Chains outcome={outcome}/>
    <div>
      <p id="aftermath" role="status">{words.aftermath(game.season, outcome)}</p>
      if words.heritage(outcome) is some(news) { <p id="heritage">{news}</p> }
    </div>
    if game.season.is_keeping_time() {
      <footer>
        <Keeping/>
        <button
          class="primary"
          aria-describedby="result-title earned aftermath"
          on.click={game.turn_tide()}
        >
          "Let the tide turn"
        </button>
      </footer>
    }
    <DeadSpot/>
  </section>
}
