# Reviews

## 2027-01-08, at f8b0eb3

One bug, in the keyboard's focus. None was found in the rules, the pearls or the save.

### The bug: the end of the show takes the focus, so a key meant for the album turns the tide

**Input.** In the first summer, with motion on, bring home the Indigo Bubble and the Rose Turban, and let the tide turn after each. On visit 3, bring home the Rose Wentletrap, and don't skip the show. While it plays, Tab to the Indigo Bubble's "Ask the tide for it" (22 presses). Wait for the show to end, about 11 seconds after it began, and press Enter or Space.

**The right answer.** The card says "Asked for", it's still visit 3, and visit 4's fourth find will be the Indigo Bubble. README.md says that you can ask "once the find is home" and that the album's buttons work by keyboard, and the player never left that button. That is what happens if the show is skipped before going to the button.

**What it did.** When the show ended, the focus jumped to "Let the tide turn", and the key pressed that. Visit 4 began with no request, and its fourth find was the Sky Moon Snail. The chance to keep the Indigo Bubble on the ledge was gone too, and a tide can't be undone.

The same jump moves the page under someone who has no keyboard. At 390 pixels wide, after a click on that button during the show, the page scrolled about 1,860 pixels away from the card when the show ended.

### For the owner to decide

- **Should the tide bring a shell that's asked for, if nobody wants it yet?** This is README.md's open question, and it can cost an heirloom a tenant. In the first summer, bring home the Indigo Bubble, Rose Turban, Rose Wentletrap, Amber Moon Snail and Jade Miter, and ask for the Indigo Bubble. The tide refuses it, "since nobody wanted it this morning", though one snack would have moved Clem in. Of 97 such refusals in random play, snacks would have got a crab into the shell in 12.
- **Should "Let the tide turn" have the focus before the player has chosen what to keep?** Enter for "Skip", pressed a tenth of a second after the show ends, turns the tide and loses the leftovers. So does pressing Enter twice on "Bring it home" with reduced motion. A double click doesn't.
- **Should a leftover's card say "Out with the tide" while it can still be kept?** The Indigo Bubble's does on visit 3 above, once the find is home. A player who follows it in the album may think that it's gone.

### What was tried

All of it was in Chromium, on the page that `stet run` serves.

- 36 random summers, with snacks, spares, requests and reloads, against a separately written model. The forecasts, hearts, reasons for staying, hints, pearls, growth, refusals, tenants and ranks all agreed. Neither bringing a find home nor turning the tide took over half a second.
- Double clicks on "Bring it home", "Skip" and "Let the tide turn", in eleven windows from 360 to 1920 pixels wide.
- Dialogs that are open when the show ends, two tabs, and starting over from either tab.
- The three older saves, and saves that were cut short, empty or edited. An unreadable save and a full browser each get a warning. Edited pearls are accepted, as README.md says.

Sound, a real screen reader and other browsers weren't tried.

### What's called proved

Slips were planted in a scratch copy. The claims refused four ways of going around the question on starting over, a wrong rank and a wrong list of tenants. They all still held with each of these, so README.md now says that these jobs are only tested:

- `Summer.refusal` gave "it's on the ledge" as the reason for every refusal.
- `Summer.play` ignored a request, refused every "Keep", gave every snack to Pip, or fed Pip whenever a shell was asked for.
- `heirlooms.album` left out a shell that had been lived in.
