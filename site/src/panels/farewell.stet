// The summing-up after the last visit.
import ../art/shell_art
import ../game
import ../rules/heirlooms

// Choosing finds at random earns about 125 pearls, and the best plan on every visit about 185.
fn rank(pearls: Int) -> Literal {
  if pearls >= 180 { return "Keeper of the Tides" }
  if pearls >= 160 { return "Shell Broker" }
  if pearls >= 130 { "Friend of the Family" } else { "Beachcomber" }
}

expect rank(129) == "Beachcomber" and rank(130) == "Friend of the Family"
expect rank(160) == "Shell Broker" and rank(180) == "Keeper of the Tides"

pub view Farewell() {
  <section class="panel farewell" aria-labelledby="rank">
    <div>
      <p>"Summer is over. The crabs name you"</p>
      <h2 id="rank" tabindex="-1" autofocus>{rank(game.pearls)}</h2>
    </div>
    <dl>
      <div><dt>"Pearls"</dt><dd>"{game.pearls}"</dd></div>
      <div>
        <dt>"Longest chain"</dt><dd>"{game.log.map(entry => entry.score.moved).max() else 0}"</dd>
      </div>
      <div><dt>"Perfect visits"</dt><dd>"{game.log.count(entry => entry.is_perfect())}"</dd></div>
    </dl>
    if heirlooms.album(game.family).first() is some(heirloom) {
      shell = game.family.shells[heirloom.id]
      <p id="treasure">
        <shell_art.Portrait shell={shell}/>
        "The family heirloom is the {shell.title()}, which has housed {heirloom.crab_count().with_noun("crab", "crabs")}."
      </p>
    }
    <div class="again">
      <button class="primary" on.click={game.ask_to_start_over(:new_summer)}>
        "Play another summer"
      </button>
      <button on.click={game.ask_to_start_over(:first_summer)}>"Replay the first summer"</button>
    </div>
  </section>
}
