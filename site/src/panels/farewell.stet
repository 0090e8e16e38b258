// The summing-up after the last visit.
import ../art/shell_art
import ../attention/place
import ../game
import ../rules/heirlooms
import ../rules/ranks
import ../starting_over

pub view Farewell() {
  <section class="panel farewell" aria-labelledby="rank">
    <div>
      <p>"Summer is over. The crabs name you"</p>
      <h2 id="rank" tabindex="-1" autofocus={not place.is_elsewhere}>
        {ranks.rank_for(game.pearls).title}
      </h2>
      if ranks.shortfall(game.pearls) is some(short) {
        <p id="next-rank">
          "You were {short.pearls.with_noun("pearl", "pearls")} short of {short.rank.title}."
        </p>
      }
    </div>
    <dl>
      <div><dt>"Pearls"</dt><dd>"{game.pearls}"</dd></div>
      <div>
        <dt>"Most crabs moved"</dt>
        <dd>"{game.log.map(entry => entry.score.moved).max() else 0}"</dd>
      </div>
      <div><dt>"Perfect visits"</dt><dd>"{game.log.count(entry => entry.is_perfect())}"</dd></div>
    </dl>
    if heirlooms.album(game.pool).first() is some(heirloom) {
      shell = game.pool.shells[heirloom.id]
      <p id="treasure">
        <shell_art.Portrait shell={shell}/>
        "The family heirloom is the {shell.title()}, which has housed {heirloom.crab_count().with_noun("crab", "crabs")}."
      </p>
    }
    <div class="again">
      <button class="primary" on.click={starting_over.ask(:new_summer)}>
        "Play another summer"
      </button>
      <button on.click={starting_over.ask(:first_summer)}>"Replay the first summer"</button>
    </div>
  </section>
}
