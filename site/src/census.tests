import shading { vec2 }
import ./insect { held_by }
import ./testing/worlds { play_to, run_until, small_world }
import ./world { run }

test "shares are written as a sum" {
  expect sum_of([3, 3, 3, 2]) == "3 spiders × 3 + 1 spider × 2"
  expect sum_of([2, 2]) == "2 spiders × 2"
  expect sum_of(List.filled(1002, 3)) == "1,002 spiders × 3"
}

test "everybody is said to hold still only when nobody runs and somebody listens" {
  expect Census { rushing: 1, listening: 900 }.phase() == :rush
  expect Census { listening: 900 }.phase() == :still
  expect Census { fed: 900 }.phase() == :calm
}

test "it's only the hunters who hold still if more than twenty spiders stroll" {
  expect Census { listening: 300, strolling: 20 }.phase().words == "Everybody holds still"
  expect Census { listening: 300, strolling: 21 }.phase().words == "The hunters hold still"
  expect Census { rushing: 1, listening: 300, strolling: each(20, 21) }.phase().words == "Rush!"
  expect Census { strolling: 600 }.phase().words == "All is calm"
}

test "the news says how many have hold of an insect, and how many it takes" {
  expect news([held_by(0, :dragonfly)]) == "No spider has hold of the dragonfly. It takes 1,000."
  expect news([held_by(1, :dragonfly)]) == "1 spider has hold of the dragonfly. It takes 1,000."
  expect news([held_by(53, :fly)]) == "53 spiders have hold of the fly. It takes 140."
  expect news([held_by(1002, :dragonfly)]) == "1,002 spiders are wrapping the dragonfly."
}

test "the news follows a fly from its fall to the feast" {
  var world = small_world()
  expect news(world.insects) is none

  world.drop(:fly, vec2(0, 0))
  expect news(world.insects) == "A fly is falling."

  run(edit world, 100)
  expect news(world.insects)
    == "{world.colony.count(:holding)} spiders have hold of the fly. It takes 140."

  run_until(edit world, :eaten)
  (census, shares) = (Census.of(world), sum_of(world.insects[0].shares))
  expect news(world.insects) == "The fly made {census.portions} portions: {shares}."
  expect census.fed == world.colony.count(:holding)
}

test "the news keeps to the insect with the most holders, except to say that another got away" {
  var world = World(2, 1.6)
  world.drop(:moth, vec2(-45, -15))
  play_to(edit world, 400)
  world.drop(:fly, vec2(0, 70))
  for tick in 400..=493 {
    play_to(edit world, tick)
    holders = world.insects[0].grip.holders.size
    expect news(world.insects)
      == if tick <= 423 {
        "{holders} spiders have hold of the moth. It takes 520."
      } else {
        "The fly got away."
      }
  }

  world.step()
  expect news(world.insects) == "286 spiders have hold of the moth. It takes 520."
}
