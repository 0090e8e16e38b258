// The title, and how the summer is going.
import icons { Icon }
import ../game
import ../rules/summer { visits_per_summer }
import ../sound
import ../starting_over
import ./guide { Guide }

pub view Masthead() {
  var shows_guide = false

  <header>
    <hgroup>
      <h1>"Hand-Me-Down Shells"</h1>
      <p>"Nine growing crabs. One new shell a visit. How many can you move?"</p>
    </hgroup>
    <div class="calendar">
      <p id="visit">"Visit {game.season.visit} of {visits_per_summer}"</p>
      <div class="days" aria-hidden="true">
        for day in 0..visits_per_summer {
          <span
            class.past={day < game.log.size}
            class.today={day + 1 == game.season.visit}
            class.perfect={game.log.get(day)?.is_perfect() else false}
          ></span>
        }
      </div>
    </div>
    <p id="pearls"><span class="pearl"></span>{game.pearls.with_noun("pearl", "pearls")}</p>
    <div class="tools">
      <button class="ghost" on.click={@shows_guide = true}>"How to play"</button>
      <button class="ghost" on.click={starting_over.ask(:new_summer)}>"New summer"</button>
      <button class="ghost" on.click={starting_over.ask(:first_summer)}>
        "Replay the first summer"
      </button>
      <button
        class="ghost icon"
        aria-label="Sound"
        aria-pressed={sound.is_on}
        on.click={sound.toggle()}
      >
        <Icon name={if sound.is_on { icons.volume_2 } else { icons.volume_x }}/>
      </button>
    </div>
  </header>
  if @shows_guide { <Guide on.close={@shows_guide = false}/> }
}
