// Whole moves at random, in which the model checks the rules after each step.
import server/scenarios
import ./scenes { with_server }
import ./world { layers, some_of, World }

with scenarios

test "the rules hold through any mix of edits, redraws, orders, lost batches and restarts" (
  seed: u32,
) {
  with_server(() => {
    var world = World(seed)
    for _ in 0..80 {
      match world.rng.below(60) {
        0 => world.restart()
        1..=20 => world.act_as_office()
        else => world.act_as_tablet()
      }
    }

    world.settle()
  })
}

test "among three representatives, covers begin and end just when they should" (seed: u32) {
  reps: List<Str> = ["ann", "bob", "cy"]
  with_server(reps: reps, () => {
    var world = World(seed, reps)
    for _ in 0..60 {
      match world.rng.below(8) {
        0 => world.act_as_office()
        1 => world.redraw()
        else => world.act_as_tablet()
      }

      world.office.check_covers()
    }

    world.settle()
  })
}

// Takes some customers from one representative and gives them to nobody, so it rests on the others.
fn World.shrink_territory(edit self) {
  rep = @tablets[@rng.below(@tablets.size)].rep
  @office.redraw(Map.of_pairs([(copy rep, some_of(edit @rng, @office.own(rep)))]))
  @office.check_covers()
}

// Restarts the server without one tablet's token for a redraw, and then gives the token back.
fn World.redraw_without_one_token(edit self) {
  locked_out = @tablets.remove(@rng.below(@tablets.size))
  @restart()
  @shrink_territory()

  @tablets.push(locked_out)
  @restart()
}

test "whichever tablets are out of action, a redraw counts on just those that work" (seed: u32) {
  reps: List<Str> = ["ann", "bob", "cy"]
  with_server(reps: reps, () => {
    var world = World(seed, reps)
    for _ in 0..3 {
      for rep in reps {
        world.office.assign(rep, layers[3].filter(_ => world.rng.below(4) > 0))
      }

      world.settle()
      for _ in 0..10 {
        match world.rng.below(10) {
          0 => world.redraw_without_one_token()
          1..=2 => world.office.refuse(world.tablets[world.rng.below(3)])
          3..=4 => world.shrink_territory()
          else => world.act_as_tablet()
        }
      }
    }

    world.settle()
  })
}
