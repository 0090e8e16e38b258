// Reading a save, and refusing one that no summer could have written.
part of summer

// Decoding checks the claims on Summer and Pool. This also refuses numbers that no summer reaches,
// since growing from them could overflow, or use up the shells' names, pearls that don't add up,
// and a kept shell that today's exchange didn't leave free.
pub fn from_save(text: Str) -> Summer? {
  claim if result is some(summer) { has_sound_ledge(summer) }

  saved = try json.try_decode<Summer>(text)
  if is_plausible(saved) and saved.pearls_add_up() and has_sound_ledge(saved) {
    saved
  } else {
    none
  }
}

// The largest crab starts at 38 mm, and gains at most 3 from each visit's snacks and 3 from its
// tide. There are nine shells to start with, and each visit brings three.
fn is_plausible(summer: Summer) -> Bool {
  Crab.all.all(crab => summer.morning.size_of(crab) <= 38 + 6 * (summer.visit - 1))
    and summer.morning.shells.size == 9 + 3 * summer.visit
}

// Only today's exchange can be run again, so the earlier scores just have to be possible.
fn Summer.pearls_add_up(self) -> Bool {
  if @is_settled() and @outcome().map(plans.score_of) != @log.last()?.score { return false }
  @log.all(entry => {
    entry.score.moved <= entry.score.comfy <= 9 and entry.score.pearls() <= entry.best <= 18
  })
}
