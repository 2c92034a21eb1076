// What a plant has to be like, worn valve and all, to be fit to offer her.
import ./water { Water, is_supplied }

pub spec fn keeps_a_machine(water: Water) -> Bool {
  any machine in water.network.machines { is_supplied(water.network, water.open, machine.pipe) }
}
