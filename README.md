# Walking Down the Pipes

A maintenance trainer for the terminal. A hose has to come off somewhere in a generated pump house. Cut it off from every source, drain it and tag your valves, and leave the rest of the plant running. You have a drawing, but the plant has been altered since, and trusting the drawing leaves the hose under pressure.

    ▒▒▒▒▒▒▒▒▒▒▒▒▒▒▒▒▒▒▒▒▒▒▒▒▒▒▒▒▒▒▒▒▒▒▒▒▒▒▒▒▒▒▒▒▒▒▒▒▒
    ▒            E2  V7     ▒                       ▒
    ▒           ■───○───┐   ▒
    ▒        M1      V1 │   ▒                       ▒
    ▒       M───┬──@●───┴──────   old scullery      ▒
    ▒           │V4  D1     ▒                       ▒
    ▒           ○───Y───┬──────                     ▒
    ▒                   │   ▒                       ▒
    ▒▒▒▒▒▒▒▒▒▒▒   ▒▒▒▒▒▒│▒▒▒▒▒▒▒▒▒▒▒▒▒▒▒▒▒▒▒▒▒▒▒▒▒▒▒▒

When you declare the hose ready, you see the real plant with the remaining routes for pressure, and a report that lists those routes pipe by pipe, along with whatever you shut off unnecessarily.

## Running it

    stet build
    tmp/main                      # a random plant
    tmp/main 7 --level master     # plant 7 at the hardest level

The levels are `apprentice`, `mechanic` and `master`. It's laid out for a UTF-8 terminal of at least 80 by 24, and the larger plants scroll.

| Key | What it does |
|-|-|
| arrows, or h j k l | Walk. Stand at a gauge, a drain or a machine to read it |
| Space | Turn a valve, a drain or a pump |
| t | Hang a tag, or take it off |
| c | Chalk a pipe, to pick it up again beyond a wall |
| d | Look at the drawing |
| Enter | At the hose, declare it ready |
| ? | Show the work order and the symbols |
| q | Quit |

After a verdict, Enter switches between the map and the report, Esc goes back to work, r restarts, n goes to the next plant, and + or - to a harder or an easier one.

## What's proved
These hold for any network of pipes and valves, with the valves in any position.
- The hose is never called safe while a source can reach it, or while it holds pressure.
- A pipe keeps its pressure until it has an open route to an open drain that no source is feeding. A pipe that's cut off and has such a route does lose its pressure.
- Every failure has at least one list of pipes. Each list starts at the hose, is unbroken, and ends at the running source that it names, or at a pipe with trapped pressure.
- Turning something never moves what's tagged.

## What's checked as it runs
- A valve or a pump is called unnecessary only after your moves have been replayed without all those that are listed, and the hose has ended up safe. For a failed job, the replay includes the steps that you missed.
- A plant is offered only if a plan has been found that makes its hose safe, and the plan that its drawing suggests doesn't.

## What's only tested
- That the network is the one on the screen. A test traces the picture's characters from each source, and compares that with the verdict.
- How trapped pressure spreads, against a plain model.
- That each room can be walked to, and that generated plants can be finished without a fault. The generator retries until it succeeds, which can take a second or so for a master's plant.
- The lists of dry machines and missing tags, the wording of the report, and all the screens and keys.
