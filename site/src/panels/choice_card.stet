// One of a group of cards, of which the player chooses one. A hidden radio button covers it.
import icons { Icon }

// The caller's style sheet lays out the card, and places its tick.
pub view ChoiceCard(
  group: Literal,
  name: Str,
  described_by: HtmlName?,
  is_chosen: Bool,
  on.choose,
  children: view(),
  ...label,
) {
  <label class="choice-card" ...>
    <input
      type="radio"
      name={group}
      aria-label={name}
      aria-describedby={described_by}
      checked={is_chosen}
      on.change={on.choose()}
    />
    // A high-contrast theme takes away the colors that show the choice.
    if is_chosen { <span class="tick"><Icon name={icons.check}/></span> }
    children()
  </label>
}
