// The words that go with the show.
import ../attention/dead_spot
import ../game
import ../rules/outcomes { Outcome }
import ../show
import ../sound
import ../stage/script { Cue }
import ../words
import ./chain { Chains }

const field_notes = [
  "Wild hermit crabs really do line up by size to swap shells. Biologists call it a vacancy chain.",
  "A hermit crab can't grow a shell. Every one of these homes was built by a snail.",
  "The swap is a rush because a hermit crab's back half is soft, and has no armor of its own.",
  "A crab that finds too large a shell may wait beside it for hours, until a larger crab turns up.",
  "Most hermit crabs curl to the right, to match the way that most snail shells wind.",
  "Some hermit crabs keep anemones on their shells, and take them along when they move.",
]

pub view Commentary(outcome: Outcome, cue: Cue) {
  live landed = cue.landings(outcome)

  task chime {
    restart on @landed

    if @landed > 0 { sound.plink(@landed) }
  }

  <section class="panel commentary" aria-label="The exchange">
    // The rest of this panel can be as tall as the family, so it doesn't count as the show.
    <header data-show="">
      <h2 id="caption" aria-live="polite">{words.caption(cue.act, outcome)}</h2>
      <button id={dead_spot.Button.skip.id} autofocus on.click={show.skip_to_result()}>
        "Skip"
      </button>
    </header>
    <Chains outcome={outcome} landed={@landed}/>
    <p><strong>"Field note. "</strong>{field_notes[(game.season.visit - 1) % field_notes.size]}</p>
  </section>
}
