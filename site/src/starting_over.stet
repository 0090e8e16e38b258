// A new summer or a replay of the first, and the question that comes before either.
import widgets/dialog
import ./game
import ./show

pub table Start | question: Str {
  new_summer    | "Start a new summer?"
  first_summer  | "Replay the first summer?"
}

// A replay can land on the very visit that's showing, so views use this to tell that it's fresh.
pub var replays = 0

pub action ask(start: Start) {
  skip if running

  if game.has_history() {
    is_sure = await dialog.confirm(
      start.question,
      detail: "This summer's pearls and heirlooms will be lost.",
      accept: "Start over",
      decline: "Keep this one",
      is_destructive: true,
    )
    if not is_sure { return }
  }

  show.cancel()
  match start {
    :new_summer => game.start_over(Random.below(1_000_000))
    :first_summer => {
      game.start_over(game.first_seed)
      @replays += 1
    }
  }

  Window.focus("beach")
}
