// Small networks and lists of moves, for the other tests.
import ./network { Link, Network, Outlet, Source }
import ./water { Move }

// M1 0 ─V1─ 1 ─V2─ 2 ─C1►─ 3 ─V3─ 4 P1
//           E1   D1, G1  hose,    E2
//                       D2, G2
pub fn two_source_line() -> Network {
  Network {
    hose: 3,
    links: [
      Link { label: "V1", from: 0, to: 1 },
      Link { label: "V2", from: 1, to: 2 },
      Link { label: "C1", from: 2, to: 3, is_one_way: true },
      Link { label: "V3", from: 3, to: 4 },
    ],
    sources: [Source { label: "M1", pipe: 0 }, Source { label: "P1", pipe: 4, is_pump: true }],
    drains: [Outlet { label: "D1", pipe: 2 }, Outlet { label: "D2", pipe: 3 }],
    machines: [Outlet { label: "E1", pipe: 1 }, Outlet { label: "E2", pipe: 4 }],
    gauges: [Outlet { label: "G1", pipe: 2 }, Outlet { label: "G2", pipe: 3 }],
    usual_lineup: Set.of(["V1", "V2", "V3", "P1"]),
  }
}

pub fn with_worn(network: Network, label: Str) -> Network {
  Network { ..network, worn: network.valve(label) }
}

// "-V1 +D1" shuts V1 and then opens D1.
pub fn moves(text: Str) -> List<Move> {
  text.words().map(word => Move { label: word[1..], opens: word.starts_with("+") })
}

// There are few pipes, so that generated valves often form loops and share ends.
pub const pipe_count = 6
pub type SomePipe = Int where 0 <= it < pipe_count

// A generated network, with moves to make on it.
pub data Tangle {
  links: [(SomePipe, SomePipe, Bool); 8],
  drains: [SomePipe; 2],
  pump: SomePipe,
  hose: SomePipe,
  worn: u8?,
  choices: List<(u8, Bool)>,
}

pub fn Tangle.network(self) -> Network {
  links = List.filled_by(@links.size, at => {
    (from, to, is_one_way) = @links[at]
    Link { label: "V{at}", from, to, is_one_way }
  })

  Network {
    hose: @hose,
    worn: @worn.map(choice => copy links[choice % links.size]),
    links,
    sources: [Source { label: "M1", pipe: 0 }, Source { label: "P1", pipe: @pump, is_pump: true }],
    drains: [Outlet { label: "D0", pipe: @drains[0] }, Outlet { label: "D1", pipe: @drains[1] }],
    machines: List.filled_by(pipe_count, pipe => Outlet { label: "E{pipe}", pipe }),
    gauges: List.filled_by(pipe_count, pipe => Outlet { label: "G{pipe}", pipe }),
    usual_lineup: Set.of(
      links.filter(link => not link.is_one_way).map(link => link.label) + ["P1"]
    ),
  }
}

pub fn Tangle.moves(self) -> List<Move> {
  labels = @network().usual_lineup.keys() + ["D0", "D1"]
  @choices.map(((choice, opens)) => Move { label: labels[choice % labels.size], opens })
}
