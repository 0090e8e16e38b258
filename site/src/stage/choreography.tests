import ../rules/pool { Pool }
import ../rules/samples { Day, Lodger }
import ../rules/summer { Visit }

// The visits take the second and the first find by turns.
fn outcome_on(seed: Int, visit: Visit) -> Outcome {
  var days = [samples.plain_day; 12]
  for i in 0..12 by 2 { days[i].pick = 1 }
  samples.planned_summer(seed, days, visit).outcome() else panic("a find was chosen")
}

fn is_near(a: Spot, b: Spot, distance: F64) -> Bool {
  (a.x - b.x).hypot((a.y - a.lift) - (b.y - b.lift)) < distance
}

test "the show runs from the old homes to the new, and no crab vanishes or jumps on the way" (
  seed: Int,
  visit: Visit,
) {
  expect_no_jumps(outcome_on(seed, visit), [], [])
}

test "nor does a crab or a spare when there are spares, and each of those ends up in its place" (
  seed: Int,
  days: [Day; 12],
  visit: Visit,
) {
  set_time_limit(120s)
  var season = samples.planned_summer(seed, days, visit)
  expect season.bring_home()
  outcome = season.outcome() else panic("a find was chosen")
  expect_no_jumps(outcome, season.spares, season.ledge)
  watch(outcome, spares: season.spares)
}

fn expect_no_jumps(outcome: Outcome, spares: [ShellId], ledge: [ShellId]) {
  var last = poses.at_rest(outcome.before(), ledge: spares), seconds = 0.0
  while script.cue_at(seconds, outcome) is some(cue) {
    tableau = tableau_at(outcome, spares, cue)
    expect tableau.crabs.size == 9
    for i, pose in tableau.crabs {
      expect is_near(pose.spot, last.crabs[i].spot, 50.0)
      expect pose.is_bare or tableau.shells.any(shell => is_near(shell.spot, pose.spot, 0.1))
    }

    for i, id in spares {
      expect tableau.shells[i].id == id
        and is_near(tableau.shells[i].spot, last.shells[i].spot, 50.0)
    }

    last = tableau
    seconds += 0.02
  }

  for home in poses.at_rest(outcome.after(), ledge: ledge).shells {
    expect last.shells.any(shell => shell.id == home.id and is_near(shell.spot, home.spot, 1.0))
  }
}

test "the crabs stand by size when the rush begins" (seed: Int, visit: Visit) {
  outcome = outcome_on(seed, visit)
  line = tableau_at(outcome, [], Cue { act: :rushing, elapsed: 0.0, length: 1.0 }).crabs
    .sorted_by(pose => pose.spot.x)
  sizes = line.map(pose => outcome.before().size_of(pose.crab))
  expect sizes == sizes.sorted().reversed()
}

// Shells pass close to each other, so only the very same spot counts.
fn shell_under(pose: CrabPose, tableau: Tableau) -> ShellId? {
  tableau.shells.first_where(
    shell => Spot { ..shell.spot, scale: pose.spot.scale } == pose.spot
  )?.id
}

// Works out who lives where from the pictures alone, as someone who's watching would.
fn watch(outcome: Outcome, spares: [ShellId] = []) {
  var homes = copy outcome.before().homes, landings = List<(Crab, ShellId)>(), seconds = 0.0
  while script.cue_at(seconds, outcome) is some(cue) {
    tableau = tableau_at(outcome, spares, cue)
    var occupied = Set<ShellId>()
    for pose in tableau.crabs {
      if pose.is_bare {
        chain = if cue.act == :rushing_again { outcome.second } else { some(outcome.first) }
        expect cue.act is :rushing | :rushing_again
        expect chain?.moves.any(move => move.crab == pose.crab) == true
        continue
      }

      home = shell_under(pose, tableau) else panic("{pose.crab.title} has no shell")
      expect not occupied.has(home)
      occupied.add(home)
      if home != homes[Int(pose.crab)] { landings.push((pose.crab, home)) }
      homes[Int(pose.crab)] = home
      expect pose.fit == outcome.before().opinion(pose.crab, home).fit
    }

    expect landings.size == cue.landings(outcome)
    seconds += 0.02
  }

  expect landings == outcome.moves().map(move => (move.crab, move.to))
  expect homes == outcome.after().homes
}

test "the show makes each move in turn, and never has two crabs in a shell" (
  seed: Int,
  visit: Visit,
) {
  watch(outcome_on(seed, visit))
}

test "the show keeps one crab to a shell when they're all much of a size" (
  lodgers: [Lodger; 9],
  stray: Lodger,
) {
  var crowd = samples.crowded_pool(lodgers)
  find = crowd.add_shell(samples.shell(stray.shell_size, species: stray.species))
  watch(outcomes.run(crowd, find, none, 1))
}

test "a crab that moves twice is seen to land in both shells" {
  var shells = [samples.shell(1); 9]
  shells[0] = samples.shell(89, species: :turban)
  shells[1] = samples.shell(91, species: :murex)
  var family = Pool([90, 87, 70, 60, 50, 40, 30, 20, 10], shells)
  find = family.add_shell(samples.shell(90))
  outcome = outcomes.run(family, find, none, 1)
  expect outcome.moves().map(move => move.crab) == [:duchess, :barnaby, :duchess]
  watch(outcome)
}

test "the show keeps one crab to a shell through two chains, when they're all much of a size" (
  lodgers: [Lodger; 9],
  strays: [Lodger; 2],
) {
  var crowd = samples.crowded_pool(lodgers)
  find = crowd.add_shell(samples.shell(strays[0].shell_size, species: strays[0].species))
  spare = crowd.add_shell(samples.shell(strays[1].shell_size, species: strays[1].species))
  watch(outcomes.run(crowd, find, spare, 1), spares: [spare])
}

test "a spare waits on the ledge until the first rush is over, and both leftovers float away" {
  season = samples.two_chain_plan()
  outcome = season.outcome() else panic("a find was chosen")
  ledge = poses.at_rest(season.morning, ledge: season.spares).shells[..2]
  end_of = [script.Act.rushing, :lowering_spare, :dispersing].map(
    act => tableau_at(outcome, season.spares, Cue { act, elapsed: 9.0, length: 9.0 }).shells
  )
  expect end_of[0][..2] == ledge
  expect end_of[1][0] == ledge[0] and is_near(end_of[1][1].spot, spare_landing, 0.1)
  expect end_of[2]
      .filter(shell => shell.spot.lift > shell.spot.y)
      .map(shell => shell.shell.title())
      .sorted()
    == ["Indigo Whelk", "Rose Conch"]
}

test "every crab goes up to the find to inspect it" {
  outcome = outcome_on(7, 1)
  var visitors = Set<Crab>()
  for tenths in 0..40 {
    tableau =
      tableau_at(outcome, [], Cue { act: :inspecting, elapsed: F64(tenths) / 10.0, length: 4.0 })
    find = tableau.shells.first_where(shell => shell.id == outcome.first.find)
      else panic("it isn't drawn")
    for pose in tableau.crabs {
      if is_near(pose.spot, find.spot, 110.0) { visitors.add(pose.crab) }
    }
  }

  expect visitors.size == 9
}

test "the leftover, and no other shell, floats out of the picture" (seed: Int) {
  outcome = outcome_on(seed, 1)
  shells = tableau_at(outcome, [], Cue { act: :dispersing, elapsed: 1.0, length: 1.0 }).shells
  expect shells.filter(shell => shell.spot.lift > shell.spot.y).map(shell => shell.id)
    == [outcome.first.leftover]
}

// A part of the picture, measured from the drawings. Words are at their largest, as on a phone.
data Area { left: F64, right: F64, top: F64, bottom: F64 }

fn Area.placed(self, x: F64, y: F64, scale: F64) -> Area {
  Area {
    left: x + @left * scale,
    right: x + @right * scale,
    top: y + @top * scale,
    bottom: y + @bottom * scale,
  }
}

fn Area.overlaps(self, other: Area) -> Bool {
  @left < other.right and other.left < @right and @top < other.bottom and other.top < @bottom
}

const whole_crab = Area { left: -54.0, right: 21.0, top: -63.0, bottom: 4.0 }
const face = Area { left: -34.0, right: -1.0, top: -61.0, bottom: -16.0 }

fn part_of(pose: CrabPose, part: Area) -> Area {
  part.placed(pose.spot.x, pose.spot.y - pose.spot.lift, pose.spot.scale)
}

fn name_of(pose: CrabPose) -> Area? {
  if not pose.shows_name { return none }
  half = 8.0 * F64(pose.crab.title.size)
  Area { left: -half, right: half, top: 10.0, bottom: 36.0 }.placed(
    pose.spot.x, pose.spot.y, pose.name_scale,
  )
}

fn bubble_of(pose: CrabPose) -> Area? {
  remark = try pose.remark
  half = 10.0 + 4.4 * F64(remark.text.char_count())
  Area { left: -half, right: half, top: -38.0, bottom: 0.0 }.placed(
    pose.spot.x - 16.0 * pose.spot.scale,
    remark.y,
    1.15,
  )
}

fn expect_a_clear_view(outcome: Outcome) {
  spares = [outcome.spare()].filter_map(spare => spare)
  var seconds = 0.0
  while script.cue_at(seconds, outcome) is some(cue) {
    seconds += 0.02
    if cue.act is not (:inspecting | :lining_up) { continue }
    crabs = tableau_at(outcome, spares, cue).crabs
    for pose in crabs {
      hiders = crabs.filter(other => part_of(other, whole_crab).overlaps(part_of(pose, face)))
      expect hiders.map(other => other.crab) == [pose.crab]
      expect pose.name_scale >= 0.8
    }

    labels = crabs.filter_map(name_of) + crabs.filter_map(bubble_of)
    for i, label in labels {
      expect 0.0 <= label.left
        and label.right <= 1000.0
        and 0.0 <= label.top
        and label.bottom <= 500.0
      expect not labels[..i].any(other => other.overlaps(label))
      expect not crabs.any(pose => part_of(pose, whole_crab).overlaps(label))
    }
  }
}

test "nothing hides a face, a name or a bubble, on any visit" (
  seed: Int,
  days: [Day; 12],
  visit: Visit,
) {
  set_time_limit(120s)
  expect_a_clear_view(samples.planned_summer(seed, days, visit).outcome() else panic("no find"))
}

test "nor when one crab has had every snack of the summer" (seed: Int, glutton: Crab, pick: u8) {
  set_time_limit(120s)
  days = [Day { snacks: [some(glutton); 3], pick }; 12]
  expect_a_clear_view(samples.planned_summer(seed, days, 12).outcome() else panic("no find"))
}

test "nor when the crabs line up in any order" (lodgers: [Lodger; 9], stray: Lodger) {
  set_time_limit(120s)
  var crowd = samples.crowded_pool(lodgers)
  find = crowd.add_shell(samples.shell(stray.shell_size, species: stray.species))
  expect_a_clear_view(outcomes.run(crowd, find, none, 1))
}
