// The page's state. Each change goes through a method of Summer, which keeps the rules.
import widgets/toasts
import ./rules/crabs { Crab }
import ./rules/pool { ShellId }
import ./rules/summer { Summer }

// Everyone's first summer is the same one, so friends can compare their pearls.
const first_seed = 7

pub var season = Summer(first_seed)

// The pool as the player sees it now.
pub live family = @season.pool()
pub live outcome = @season.outcome()
pub live best = @season.best()
pub live log = @season.log
pub live pearls = @log.sum(entry => entry.score.pearls())

pub fn snacks_for(crab: Crab) -> Size { @season.snacks.count(eater => eater == crab) }

pub fn feed(crab: Crab) {
  if @season.snacks_left() == 0 and not @season.is_settled() {
    toasts.show("That's all three snacks. Undo one to feed someone else.")
  }

  @season.feed(crab)
}

pub fn take_back_snack(crab: Crab) { @season.take_back_snack(crab) }
pub fn choose(find: ShellId) { @season.choose(find) }
pub fn bring_home() { _ = @season.bring_home() }

pub fn turn_tide() {
  if @season.turn_tide() { Window.focus("beach") }
}
