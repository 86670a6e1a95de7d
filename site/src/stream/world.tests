import ./scenes { keep_dipper_on_its_rock, run_for }

// Only this module can build a World or change its parts, so these three do it for other tests.
pub fn world_in(habitat: Habitat) -> World { World { habitat } }

pub fn habitat_of(world: World) -> edit Habitat { world.habitat }

pub fn colony_of(world: World) -> edit Mayflies { world.mayflies }

test "an emptied stream is started again from the gravel, and the newcomers are counted" {
  var world = World.new(7)

  // If the dipper ate a newcomer, ten more would come.
  keep_dipper_on_its_rock(edit world)
  while not world.mayflies.insects.is_empty() { world.mayflies.remove(0, :eaten) }
  run_for(edit world, 1)
  expect world.mayflies.insects.size == 30 and world.mayflies.arrived == founders + 30
}
