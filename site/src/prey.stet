// All the insects that are in the world, oldest first. insect.stet has what each one does.
import random { Rng }
import ./colony { Colony }
import ./insect { Insect }
import ./rules/beat { Cue, longest_pulse }
import ./rules/larder { Larder }
import ./sheet { Sheet }

const most_struggling = 8

pub fn count_struggling(insects: [Insect]) -> Int {
  insects.count(insect => insect.stage == :struggling)
}

// Gives each insect its turn in a tick, and drops those that are gone.
pub fn step_insects(
  edit insects: List<Insect>,
  cue: Cue,
  edit sheet: Sheet,
  edit colony: Colony,
  edit rng: Rng,
) {
  proved require is_every_hold_counted(insects, colony)
  proved require every insect in insects { insect.is_in_step_with(colony) }
  proved require sheet.vibration.dies_within(longest_pulse)
  claim are_grips_sound(insects, colony) and count_struggling(insects) <= 8
  claim is_fed_only_by(old insects, colony.larder, old colony.larder)
  claim every id, was in old colony.spiders { colony.spiders.get(id)?.place == was.place }
  claim every id, was in old colony.spiders { colony.spiders.get(id)?.memory == was.memory }
  claim if old colony.count(:rushing) == 0 { colony.count(:rushing) == 0 }
  claim sheet.web.is_tied_like(old sheet.web) and sheet.vibration.dies_within(longest_pulse)
  claim sheet.vibration == old sheet.vibration
    or any was in old insects { was.stage == :struggling and was.kicks_on(cue) }
  claim is_every_kick_on_cue(cue, insects, old insects)

  for done, edit insect in insects {
    invariant is_fed_only_by((old insects)[..done], colony.larder, old colony.larder)
    invariant is_every_hold_counted(insects, colony)
    invariant every other in insects { other.is_in_step_with(colony) }
    invariant sets_nobody_running(colony, old colony)
    invariant count_settled(insects[..done]) <= count_struggling((old insects)[..done])
    invariant every place in 0..done {
      has_kicked_on_cue(cue, insects[place], (old insects)[place])
    }

    insect.step(cue, edit sheet, edit colony, edit rng)
  }

  make_room(edit insects, edit sheet, edit colony)
  insects.retain(insect => not insect.is_gone())
}

// If more have landed than the sheet can hold, those that have been there longest tear free.
fn make_room(edit insects: [Insect], edit sheet: Sheet, edit colony: Colony) {
  proved require are_grips_sound(insects, colony)
  claim are_grips_sound(insects, colony)
  claim count_struggling(insects) == min(old count_struggling(insects), 8)
  claim count_settled(insects) <= old count_settled(insects)
  claim every place, was in old insects {
    identical(insects[place], was) or insects[place].stage == :fleeing
  }

  claim sets_nobody_running(colony, old colony)

  var surplus = count_struggling(insects) - most_struggling
  for done, edit insect in insects {
    invariant surplus == count_struggling(insects) - 8 >= min(old count_struggling(insects) - 8, 0)
    invariant surplus <= old count_struggling(insects) - 8
    invariant surplus <= 0 or count_struggling(insects[..done]) == 0

    if surplus > 0 and insect.stage == :struggling {
      insect.tear_free(edit sheet, edit colony)
      surplus -= 1
    }
  }
}

// A spider that's holding is in just one insect's grip, and any other spider is in none.
pub spec fn is_every_hold_counted(insects: [Insect], colony: Colony) -> Bool {
  every id, spider in colony.spiders {
    insects.count(insect => insect.grip.holders.has(id)) == Int(spider.mood == :holding)
  }
}

// Whether the grips and the spiders agree, and would still do so without the insects that are gone.
spec fn are_grips_sound(insects: [Insect], colony: Colony) -> Bool {
  is_every_hold_counted(insects, colony) and every insect in insects {
    insect.is_in_step_with(colony) and if insect.is_gone() { insect.grip.holders.is_empty() }
  }
}

// Food comes only from insects whose wrapping is done, and goes only to those who hold them.
pub spec fn is_fed_only_by(insects: [Insect], larder: Larder, before: Larder) -> Bool {
  catches = insects.filter(insect => insect.is_about_to_be_shared())
  larder.caught == before.caught + catches.sum(insect => insect.portions)
    and larder.bellies.size == before.bellies.size
    and every id, belly in larder.bellies {
      belly <= before.bellies[id] or any insect in catches { insect.grip.holders.has(id) }
    }
}

spec fn sets_nobody_running(colony: Colony, before: Colony) -> Bool {
  every id, spider in colony.spiders {
    if spider.mood == :rushing { before.spiders.get(id)?.mood == :rushing }
  }
}

// Whether each insect that goes on struggling is one that was before, and has heeded the cue.
pub spec fn is_every_kick_on_cue(cue: Cue, insects: [Insect], before: [Insect]) -> Bool {
  count_settled(insects) <= count_struggling(before) and every insect in insects {
    if is_settled(insect) {
      any was in before { has_kicked_on_cue(cue, insect, was) }
    }
  }
}

// Whether its rest has ended if the cue called on it, and has otherwise gone on by a tick.
spec fn has_kicked_on_cue(cue: Cue, insect: Insect, was: Insect) -> Bool {
  rested = if was.kicks_on(cue) { 0 } else { was.source().rested + 1 }
  if is_settled(insect) {
    was.stage == :struggling and insect.source().rested == rested
  }
}

// Whether it's struggling, and has been since before this tick.
spec fn is_settled(insect: Insect) -> Bool {
  insect.stage == :struggling and not insect.is_newcomer()
}

spec fn count_settled(insects: [Insect]) -> Int { insects.count(insect => is_settled(insect)) }
