import random
import ./building { Building }
import ./layout { Layout }
import ./piping { Piping }
import ./workmanship

test "enough designs find room, and those have two sources, a hose and their machines" {
  var built = 0
  for seed in 0..200 {
    var rng = random.new(seed)
    var fitter = Fitter { building: Building.new(3, 2, edit rng), piping: Piping.new(), rng }
    build(edit fitter, 2, 1) catch _ { continue }

    built += 1
    workmanship.expect_legible(fitter.building, fitter.piping)
    network = Layout.of(fitter.piping).network
    expect network.sources.size == 2 and network.machines.size == 2
  }

  expect built >= 20
}
