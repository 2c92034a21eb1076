// The valves that she's never blamed for shutting, whether or not the job needed them.
import ./network { Label, Network }
import ./textbook { textbook_for }
import ./water { Move }

// She couldn't have known of a worn valve, so that's one of them, and so is all that the textbook
// would shut if it were sound.
pub fn of(network: Network) -> List<Label> {
  claim every label: Label {
    is_shut_if_sound = network.worn is not none
      and textbook_for(network.sound()) is some(moves)
      and moves.has(Move { label, opens: false })
    result.has(label) == (is_backup(network, label) or network.is_worn(label) or is_shut_if_sound)
  }

  worn = network.worn else return backups(network)
  if_sound = textbook_for(network.sound()) else []
  backups(network) + [worn.label] + if_sound.filter(move => not move.opens).map(move => move.label)
}

// Whether this is a hand valve on a pipe that a one-way valve leads into from the hose's own.
pub spec fn is_backup(network: Network, label: Label) -> Bool {
  any valve in network.links {
    valve.label == label and not valve.is_one_way and any exit in network.links {
      exit.is_one_way
        and exit.from == network.hose
        and exit.to != network.hose
        and (valve.from == exit.to or valve.to == exit.to)
    }
  }
}

fn backups(network: Network) -> List<Label> {
  claim every label: Label { result.has(label) == is_backup(network, label) }

  exits = network.links.filter(
    link => link.is_one_way and link.from == network.hose and link.to != network.hose
  )
  valves =
    network.links.filter(link => not link.is_one_way and exits.any(exit => link.is_on(exit.to)))
  valves.map(valve => valve.label)
}
