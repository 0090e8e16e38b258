// The words that go with the show.
import ../game
import ../rules/exchange { Exchange }
import ../rules/outcomes { Outcome }
import ../show
import ../sound
import ../stage/script { Act, Cue }
import ../words
import ./chain { Chains }

const field_notes = [
  "Wild hermit crabs really do line up by size to swap shells. Biologists call it a vacancy chain.",
  "A hermit crab can't grow a shell. Every one of these homes was built by a snail.",
  "The swap is a rush because a hermit crab's back half is soft, and has no armor of its own.",
  "A crab that finds too large a shell may wait beside it for hours, until a larger crab turns up.",
  "Most hermit crabs curl to the right, to match the way that most snail shells wind.",
  "Some hermit crabs keep anemones on their shells, and take them along when they move.",
]

fn caption(act: Act, outcome: Outcome) -> Text {
  find = outcome.before().shells[outcome.first.find]
  first = outcome.first.moves.first()?.crab
  match (act, first) {
    (:sinking, _) => "The {words.sized(find)} sinks to the sand."
    (:inspecting, _) => "Everyone has a look, and an opinion."
    (:lining_up, _) => "They line up by size…"
    (:rushing, some(crab)) => "{crab.title} goes first!"
    _ if outcome.second is some(second) => spare_caption(act, outcome, second)
    (_, none) => "Nobody wants it."
    else => words.left_over(outcome)
  }
}

fn spare_caption(act: Act, outcome: Outcome, second: Exchange) -> Text {
  spare = second.before.shells[second.find].title()
  match (act, second.moves.first()?.crab) {
    (:lowering_spare, _) if outcome.first.moves.is_empty() =>
      "Nobody wants it, so down comes the spare {spare}."
    (:lowering_spare, _) => "Down comes the spare {spare}."
    (:rushing_again, some(crab)) => "{crab.title} takes the spare!"
    (:cheering, none) => "Nobody wants the spare."
    _ if second.leftover == second.find => "The {spare} goes back on the ledge."
    else => words.left_over(outcome)
  }
}

pub view Commentary(outcome: Outcome, cue: Cue) {
  live landed = cue.landings(outcome)

  task chime {
    restart on @landed

    if @landed > 0 { sound.plink(@landed) }
  }

  <section class="panel commentary" aria-label="The exchange">
    <header>
      <h2 id="caption" aria-live="polite">{caption(cue.act, outcome)}</h2>
      <button id="skip" autofocus on.click={show.skip_to_result()}>"Skip"</button>
    </header>
    <Chains outcome={outcome} landed={@landed}/>
    <p><strong>"Field note. "</strong>{field_notes[(game.season.visit - 1) % field_notes.size]}</p>
  </section>
}
