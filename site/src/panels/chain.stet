// A visit's chains at a glance: each crab that moved, in order, in the shell that it took.
import ../art/crab_art
import ../art/shell_art
import ../rules/exchange { Exchange }
import ../rules/outcomes { Outcome }
import ../words

// During the show, the moves that haven't landed yet are faint.
pub view Chains(outcome: Outcome, landed: Int? = none, is_forecast: Bool = false) {
  live first = outcome.first

  <div class="chains">
    <div id="first-chain">
      if outcome.second is not none { <Heading title="First, the find" chain={@first}/> }
      <Chain label="The find's chain" chain={@first} landed={landed}/>
      if is_forecast { <p id="leftover">{words.leftover_forecast(@first)}</p> }
    </div>
    if outcome.second is some(second) {
      <div id="second-chain">
        <Heading title="Then the spare" chain={second}/>
        <Chain
          label="The spare's chain"
          chain={second}
          landed={landed.map(count => count - @first.moves.size)}
        />
        if is_forecast { <p id="second-leftover">{words.spare_forecast(second)}</p> }
      </div>
    }
  </div>
}

view Heading(title: Str, chain: Exchange) {
  <p class="heading">
    <b>"{title}: "</b>
    {chain.before.shells[chain.find].title()}
    if chain.moves.is_empty() { ", which nobody wants" }
  </p>
}

view Chain(label: Str, chain: Exchange, landed: Int?) {
  <ol class="chain" aria-label={label}>
    for i, move in chain.moves key i {
      shell = chain.after.shells[move.to]
      <li
        class.pending={landed is some(count) and i >= count}
        data-tip="{move.crab.title} gets the {shell.title()}"
      >
        <svg viewBox="-55 -100 144 108" role="img" aria-label={shell.title()}>
          <shell_art.Drawing shell={shell}/>
          <crab_art.Drawing crab={move.crab} fit={chain.after.opinion(move.crab, move.to).fit}/>
        </svg>
        {move.crab.title}
      </li>
    }
  </ol>
}
