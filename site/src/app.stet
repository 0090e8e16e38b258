import widgets/toasts
import widgets/tooltips
import ./art/shell_art
import ./game
import ./panels/beach { Beach }
import ./panels/family { Family }
import ./panels/masthead { Masthead }
import ./panels/result { Result }
import ./stage/poses
import ./stage/scene { Scene }

view Page() {
  <main class="light">
    <shell_art.SharedShapes/>
    <Masthead/>
    <div class="board">
      <div class="shore">
        <Scene tableau={poses.at_rest(game.family)}/>
        <Today/>
      </div>
      <Family/>
    </div>
    <toasts.ToastList/>
    <tooltips.Tooltips/>
  </main>
}

view Today() {
  if not game.season.is_settled() {
    <Beach/>
  } else if game.outcome is some(outcome) and game.log.last() is some(entry) {
    <Result outcome={outcome} entry={entry}/>
  }
}
