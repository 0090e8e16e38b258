// The rules, in the player's words.
import widgets/dialog
import ../art/shell_art
import ../rules/opinions { Fit }
import ../rules/ranks { Rank }
import ../rules/shells { Shell, Species, Tint }
import ../words

table meaning_of(fit: Fit) -> Str {
  :bursting => "3 mm or more too small"
  :tight    => "1 or 2 mm too small"
  :snug     => "0 to 3 mm to spare"
  :roomy    => "4 to 6 mm to spare"
  :huge     => "7 mm or more to spare"
}

pub view Guide(on.close) {
  <dialog.Dialog class="guide" aria-labelledby="guide-title" on.close={on.close()}>
    <header>
      <h2 id="guide-title">"How the pool works"</h2>
      <button on.click={on.close()}>"Close"</button>
    </header>
    <ol>
      <li>
        <strong>"Pick a find. "</strong>
        "The largest crab that prefers it moves in, or the elder if two are the same size. Then its old shell is offered in the same way, until there's one that nobody wants."
      </li>
      <li>
        <strong>"Mend the chain with up to three snacks. "</strong>
        "Each adds 1 mm, which can make a contented crab cramped, get a small one into a big shell, or move it up the line."
      </li>
      <li>
        <strong>"Bring it home. "</strong>
        "You earn a pearl for each crab that moves, and one for each that ends up with room. Then the tide turns, and everyone grows 2 or 3 mm, or 1 mm if they're bursting."
      </li>
    </ol>
    <h3>"The ledge"</h3>
    <p>"The ledge has room for two empty shells, called spares. It's bare when a summer starts."</p>
    <ol id="ledge-rules">
      <li>
        <strong>"Keep a leftover. "</strong>
        "Once the find is home, you can keep any shell that was left over, or let a spare go. You can change your mind until the tide turns and takes the rest."
      </li>
      <li>
        <strong>"Set out a spare. "</strong>
        "On a later visit, set out one spare along with your find. When the find's chain ends, the spare starts a second. If it ends up empty, it goes back on the ledge. A crab that moves in both chains earns one pearl for moving."
      </li>
    </ol>
    <h3>"Asking the tide"</h3>
    <p>"The tide may bring an old shell back as a fourth find, and you can tell it which."</p>
    <ol id="asking-rules">
      <li>
        <strong>"Ask for a shell. "</strong>
        "Press the button on its card under Heirlooms, while you plan or once the find is home. It's free. You have one request at a time, which you can take back or replace. On visit 12 there's no tide to ask."
      </li>
      <li>
        <strong>"Let the tide turn. "</strong>
        "That shell is the fourth find, unless a crab lives in it, it's on the ledge, or nobody wants it once they've grown. Then the tide chooses as usual, and the beach says why. Either way, the request is forgotten."
      </li>
    </ol>
    <h3>"Ranks"</h3>
    <p>"After twelve visits, the crabs name you by your pearls."</p>
    <ul class="ranks">
      for rank in Rank.all {
        <li><b>"{rank.title} "</b><small>"{rank.threshold} pearls or more"</small></li>
      }
    </ul>
    <h3>"What a crab prefers"</h3>
    <p>
      "A crab moves only into a snug or roomy shell, and only for more hearts than it has at home. Up to six hearts come from the fit."
    </p>
    <ul class="fits">
      for fit in Fit.all {
        <li class.comfy={fit.is_comfy}>
          <span><b class="hearts">"♥{fit.hearts}"</b>" {fit.label} "</span>
          <small>{meaning_of(fit)}</small>
        </li>
      }
    </ul>
    <p>
      "The rest come from the shell's weight, opening and shape. Each that the crab likes is worth one heart, and the one in "
      <b>"bold"</b>
      " beside its name is worth two."
    </p>
    <ul class="species">
      for species in Species.all { <Specimen species={species}/> }
    </ul>
  </dialog.Dialog>
}

view Specimen(species: Species) {
  live tint = Tint.all[Int(species) % Tint.all.size]

  <li>
    <shell_art.Portrait shell={Shell { species, tint: @tint, size: 30 }}/>
    {species.title}
    <small>{words.features(species)}</small>
  </li>
}
