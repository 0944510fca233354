// Plays out a container terminal's week under the caller's dispatch rules, and explains the delays.

import ./engine/inventory
import ./engine/setup

pub type Container = inventory.Container
pub type Place = inventory.Place
pub type SetupError = setup.SetupError
