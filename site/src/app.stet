import ./art/shell_art
import ./rules/nature
import ./stage/poses
import ./stage/scene { Scene }

view Page() {
  <main class="light">
    <shell_art.SharedShapes/>
    <h1>"Hand-Me-Down Shells"</h1>
    <Scene tableau={poses.at_rest(nature.first_pool())}/>
  </main>
}
