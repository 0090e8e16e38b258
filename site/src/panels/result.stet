// What came of today's find.
import ../attention
import ../game
import ../rules/outcomes { Outcome }
import ../rules/summer { Entry }
import ../words
import ./chain { Chains }
import ./ledge { Keeping }

pub view Result(outcome: Outcome, entry: Entry) {
  <section class="panel result" aria-labelledby="result-title">
    <header>
      <h2 id="result-title">{words.headline(entry.score.moved, outcome.has_two_chains())}</h2>
      <span id="earned" class="tag" class.gold={entry.is_perfect()}>
        if entry.is_perfect() { "★ " }
        "{entry.score.pearls()} of {entry.best} possible pearls"
      </span>
    </header>
    <Chains outcome={outcome}/>
    <div>
      <p id="aftermath" role="status">{words.aftermath(outcome, game.season.unkept())}</p>
      if words.heritage(outcome) is some(news) { <p id="heritage">{news}</p> }
    </div>
    if game.season.is_keeping_time() {
      <footer>
        <Keeping/>
        <button
          class="primary"
          autofocus={not attention.is_elsewhere}
          aria-describedby="result-title earned aftermath"
          on.click={game.turn_tide()}
        >
          "Let the tide turn"
        </button>
      </footer>
    }
  </section>
}
