// The page's state. Each change goes through a method of Summer, which keeps the rules.
import storage
import widgets/dialog
import widgets/toasts
import ./attention
import ./rules/crabs { Crab }
import ./rules/pool { ShellId }
import ./rules/summer { Entry, Step, Summer }
import ./stage/script { Cue }

// Everyone's first summer is the same one, so friends can compare their pearls.
const first_seed = 7

live save = storage.slot(
  "summer",
  Summer(first_seed),
  from_text: summer.from_save,
  on.outside_change: end_show_unasked(),
)

pub live season = @save.value
pub live is_save_unreadable = @save.is_unreadable

pub live outcome = @season.outcome()

// The search tries up to 2,640 plans. This is the same all day, so no pick or snack repeats it.
live dawn = @season.at_dawn()
pub live best = @dawn.best()

// A visit is settled before its show begins, so cutting the show short can't strand a crab.
var show_seconds = 0.0

pub live cue: Cue? = if play_show.running and @outcome is some(outcome) {
  script.cue_at(@show_seconds, outcome)
} else {
  none
}

// While the show plays, these hold back its result.
pub live family = if play_show.running { @season.fed_pool() } else { @season.pool() }

pub live log: List<Entry> = if play_show.running {
  @season.log[..@season.visit - 1]
} else {
  @season.log
}

pub live ledge = if play_show.running { @season.spares } else { @season.ledge }
pub live pearls = @log.sum(entry => entry.score.pearls())

// Apart from starting over, this is the only way to change the save (see the claims in app.stet).
fn play(step: Step) -> ignorable Bool { @save.change(it => it.play(step)) }

pub fn snacks_for(crab: Crab) -> Size { @season.snacks.count(eater => eater == crab) }

pub fn feed(crab: Crab) {
  if @season.snacks_left() == 0 and not @season.is_settled() {
    toasts.show("That's all three snacks. Undo one to feed someone else.")
  }

  play(:feed(crab))
}

pub fn take_back_snack(crab: Crab) { play(:take_back_snack(crab)) }
pub fn choose(find: ShellId) { play(:choose(find)) }
pub fn set_out(spare: ShellId?) { play(:set_out(spare)) }

pub fn bring_home() {
  if not play(:bring_home) { return }
  Window.scroll_into_view("scene")
  if Window.matches_media("(prefers-reduced-motion: reduce)") {
    attention.deaden("#bring-home")
  } else {
    play_show()
  }
}

pub fn keep(shell: ShellId) {
  if not play(:keep(shell)) {
    toasts.show("The ledge is full. It holds two shells, so let one go first.")
  }
}

pub fn let_go(shell: ShellId) { play(:let_go(shell)) }
pub fn ask_for(shell: ShellId?) { play(:ask_for(shell)) }

action play_show() {
  restart if running

  @show_seconds = 0.0
  var last_frame = await Window.next_frame()
  while @cue is not none {
    now = await Window.next_frame()

    // A hidden tab gets no frames, so a long gap counts as a short one.
    @show_seconds += min(now - last_frame, 100.0) / 1000.0
    last_frame = now
  }

  end_show_unasked()
}

pub fn end_show() {
  attention.deaden("#skip")
  play_show.stop()
}

fn end_show_unasked() {
  if not play_show.running { return }
  attention.respect()
  end_show()
}

task begin_visit {
  run while not @season.is_settled()

  attention.reset()
}

pub table Start | question: Str {
  new_summer    | "Start a new summer?"
  first_summer  | "Replay the first summer?"
}

// A replay can land on the very visit that's showing, so views use this to tell that it's fresh.
pub var replays = 0

pub action ask_to_start_over(start: Start) {
  skip if running

  if has_history() {
    is_sure = await dialog.confirm(
      start.question,
      detail: "This summer's pearls and heirlooms will be lost.",
      accept: "Start over",
      decline: "Keep this one",
      is_destructive: true,
    )
    if not is_sure { return }
  }

  start_over(start)
}

// Whether the saved summer has any pearls or heirlooms to lose, even from another tab's play.
fn has_history() -> Bool {
  @save.read_again()
  not @season.log.is_empty()
}

fn start_over(start: Start) {
  play_show.stop()
  match start {
    :new_summer => @save.set(Summer(Random.below(1_000_000)))
    :first_summer => {
      @save.set(Summer(first_seed))
      @replays += 1
    }
  }

  Window.focus("beach")
}

pub fn turn_tide() {
  if play(:turn_tide) { Window.focus("beach") }
}
