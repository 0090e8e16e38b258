// The summer that's being played, and its save. Each step goes through a method of Summer, which
// keeps the rules.
import storage
import widgets/toasts
import ./rules/crabs { Crab }
import ./rules/pool { ShellId }
import ./rules/summer { Step, Summer }
import ./show

// Everyone's first summer is the same one, so friends can compare their pearls.
pub const first_seed = 7

live save = storage.slot(
  "summer",
  Summer(first_seed),
  from_text: summer.from_save,
  on.outside_change: show.finish(),
)

pub live season = @save.value
pub live is_save_unreadable = @save.is_unreadable

pub live outcome = @season.outcome()

// The search tries up to 2,640 plans. This is the same all day, so no pick or snack repeats it.
live dawn = @season.at_dawn()
pub live best = @dawn.best()

// The summer as the player sees it. While the show plays its result is held back, so here the find
// isn't home yet. A view reads this for what has happened, and `season` for what can be done.
pub live shown = if show.is_playing { @season.as_planned() } else { @season }

pub live pool = @shown.pool()
pub live log = @shown.log
pub live ledge = @shown.ledge
pub live pearls = @log.sum(entry => entry.score.pearls())

// Apart from starting over, this is the only way to change the save (see the claims in app.stet).
fn play(step: Step) -> ignorable Bool { @save.change(it => it.play(step)) }

pub fn snacks_for(crab: Crab) -> Size { @season.snacks.count(eater => eater == crab) }

pub fn feed(crab: Crab) {
  if @season.snacks_left() == 0 and not @season.is_settled() {
    toasts.show("That's all three snacks. Undo one to feed someone else.")
  }

  play(:feed(crab))
}

pub fn take_back_snack(crab: Crab) { play(:take_back_snack(crab)) }
pub fn choose(find: ShellId) { play(:choose(find)) }
pub fn set_out(spare: ShellId?) { play(:set_out(spare)) }

pub fn bring_home() {
  if play(:bring_home) { show.start() }
}

pub fn keep(shell: ShellId) {
  if not play(:keep(shell)) {
    toasts.show("The ledge is full. It holds two shells, so let one go first.")
  }
}

pub fn let_go(shell: ShellId) { play(:let_go(shell)) }
pub fn ask_for(shell: ShellId?) { play(:ask_for(shell)) }

pub fn turn_tide() {
  if play(:turn_tide) { Window.focus("beach") }
}

// Whether the saved summer has any pearls or heirlooms to lose, even from another tab's play.
pub fn has_history() -> Bool {
  @save.read_again()
  not @season.log.is_empty()
}

// Erases the saved summer. A claim in app.stet makes sure that the player has been asked.
pub fn start_over(seed: Int) { @save.set(Summer(seed)) }
