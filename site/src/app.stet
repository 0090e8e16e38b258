import widgets/dialog
import widgets/toasts
import ./art/shell_art
import ./attention/tips { Tips }
import ./game
import ./panels/beach { Beach }
import ./panels/commentary { Commentary }
import ./panels/family { Family }
import ./panels/farewell { Farewell }
import ./panels/masthead { Masthead }
import ./panels/notebook { Notebook }
import ./panels/result { Result }
import ./show
import ./stage/choreography
import ./stage/poses
import ./stage/scene { Scene }
import ./starting_over

// A summer that has been played is erased only after the player says yes.
claim before game.start_over(_) {
  dialog.confirm returned true or game.has_history() returned false
}

// Nothing else can write the save, apart from a step of play, which keeps the summer.
claim never uses Storage.set except [game.start_over, game.play]

live tableau = match (game.outcome, show.cue) {
  (some(outcome), some(cue)) => choreography.tableau_at(outcome, game.season.spares, cue)
  else => poses.at_rest(game.pool, ledge: game.ledge)
}

view Page() {
  <main class="light">
    <shell_art.SharedShapes/>
    <Masthead/>
    if game.is_save_unreadable {
      <p class="alert warning">"Your saved summer couldn't be read, so this is a fresh one."</p>
    }
    if game.shown.is_over() { <Farewell/> }
    <div class="board">
      <div class="shore">
        <Scene tableau={@tableau}/>
        <Today/>
      </div>
      <Family/>
    </div>
    <Notebook key={starting_over.replays}/>
    <dialog.ConfirmDialog/>
    <toasts.ToastList class.above-tally={family.has_tally}/>
    <Tips/>
  </main>
}

view Today() {
  if not game.season.is_settled() {
    <Beach key={(game.season.seed, game.season.visit, starting_over.replays)}/>
  } else if game.outcome is some(outcome) and show.cue is some(cue) {
    <Commentary outcome={outcome} cue={cue}/>
  } else if game.outcome is some(outcome) and game.log.last() is some(entry) {
    <Result outcome={outcome} entry={entry}/>
  }
}
