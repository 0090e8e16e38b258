// An exchange at a glance: each crab that moved, in order, in the shell that it took.
import ../art/crab_art
import ../art/shell_art
import ../rules/exchange { Exchange }

// During the show, the moves that haven't landed yet are faint.
pub view Chain(chain: Exchange, landed: Size? = none) {
  <ol class="chain" aria-label="The chain of moves">
    for i, move in chain.moves key i {
      shell = chain.after.shells[move.to]
      <li
        class.pending={landed is some(count) and i >= count}
        data-tip="{move.crab.title} gets the {shell.title()}"
      >
        <svg viewBox="-55 -100 144 108" role="img" aria-label={shell.title()}>
          <shell_art.Drawing shell={shell}/>
          <crab_art.Drawing crab={move.crab} fit={chain.after.opinion(move.crab, move.to).fit}/>
        </svg>
        {move.crab.title}
      </li>
    }
  </ol>
}
