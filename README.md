# Walking Down the Pipes

This is a terminal program that trains a mechanic to make a water line safe before opening it. A hose has to come off somewhere in an invented pump house. You cut it off from every source, tag your valves, drain it and prove it dead, while you leave the rest of the plant running.

You have a drawing, but the plant has been altered since it was made, so you have to follow the real pipes. When you declare the hose ready, the program shows any way that water can still get to it, and lists what you shut off unnecessarily.

## Running it

You need a UTF-8 terminal of at least 80 by 24. The larger plants scroll.

    stet build
    tmp/main                      # a random plant
    tmp/main 7 --level master     # plant 7 at the hardest level
    tmp/main 0 --worn V4          # plant 0 with a leak in valve V4, or --worn none

The levels are `apprentice`, `mechanic` and `master`. The same level and number always give the same plant.

| Key | What it does |
|-|-|
| arrows, or h j k l | Walk. Stand at a gauge, a drain or a machine to read it |
| Space | Turn a valve, a drain or a pump |
| u | Take back your last turn, from anywhere, unless what you turned has a tag on it. Press it again for the turn before |
| t | Hang a tag, which stops a thing from being turned, or take it off |
| c | Chalk a pipe, to pick it up again beyond a wall |
| d | Look at the drawing |
| Enter | At the hose, declare it ready |
| ? | Show the work order and the symbols |
| q | Quit |

After a verdict, Enter switches between the map and the report, and the arrows or j and k scroll a long report. Esc goes back to work, r restarts, n goes to the next plant, and + or - goes to a harder or an easier one.

## A worked job

Run `tmp/main 0`, read the work order, and press Space. You are the `@`, at hose H1. By the drawing, you need only shut valve V4 and open drain D1.

    ▒▒▒▒▒▒▒▒▒▒▒▒▒▒▒▒▒▒▒▒▒▒▒▒▒▒▒▒▒▒▒▒▒▒▒▒▒▒▒▒▒▒▒▒▒▒▒▒▒▒▒▒▒▒▒▒▒▒▒▒▒▒▒▒▒▒▒▒▒▒▒▒▒
    ▒                       ▒                       ▒                V7  E2 ▒
    ▒                       ▒   ┌───┐               ▒           ┌───○───■   ▒
    ▒                       ▒   │   │    D1      C2 ▒           │D2  E3     ▒
    ▒       ┌───────────────────┴───│───Y───────▼   ▒           Y   ■       ▒
    ▒       ║H1          G2 ▒    G1 │V8         │V5 ▒        V9 │   │       ▒
    ▒      @H]═─────────Ø───────Ø   ●           ○           ○───│───┘       ▒
    ▒                       ▒   │   │           │   ▒       │   │           ▒
    ▒▒▒▒▒▒▒▒▒▒▒▒▒▒▒   ▒▒▒▒▒▒▒▒▒▒│▒▒▒│▒▒▒▒▒▒   ▒▒│▒▒▒▒▒▒   ▒▒│▒▒▒│▒▒▒▒▒▒▒▒▒▒▒▒
    ▒                       ▒   │V4 │           │   ▒       │   │    M1     ▒
    ▒                           ●   │           │           └───┤   M       ▒
    ▒            P1  C1  V3 ▒   │   │    V2     │   ▒           │   │V1     ▒
    ▒           P───►───○───────┴───┴───○───────┴───────┬───────┴───○       ▒
    ▒                    E1 ▒    V6                 ▒   │                   ▒
    ▒                   ■───────○───────────────────────┘                   ▒
    ▒                       ▒                       ▒                       ▒
    ▒▒▒▒▒▒▒▒▒▒▒▒▒▒▒▒▒▒▒▒▒▒▒▒▒▒▒▒▒▒▒▒▒▒▒▒▒▒▒▒▒▒▒▒▒▒▒▒▒▒▒▒▒▒▒▒▒▒▒▒▒▒▒▒▒▒▒▒▒▒▒▒▒

*The real pipes of plant 0, as the verdict shows them after this job. `○` is an open valve, `●` a shut one, `►` or `▼` a one-way valve, `Y` a drain, `Ø` a gauge and `■` a machine. The water comes from town main M1 and pump P1. While you work, you see only the rooms that you've been in.*

1. Walk right 2, down 2 and right 3, to V4 in the filter gallery. Press Space to shut it, and `t` to tag it.
2. Walk right 3, up 3 and left 1, to D1 in the valve pit, and press Space. You read "Water gushes out and doesn't stop. Something is feeding this pipe."
3. Walk left 1 and down 1, to V8. It's on a bypass that the drawing doesn't show. Press Space, and then `t`.
4. Walk right 1 and up 1, back to D1. You read "Drain D1, on L6, is open and dry." That proves the hose dead.
5. Walk right 1, down 3, left 6, up 2 and left 2, back to the hose, and press Enter.

The verdict is "SAFE. The hose comes off dry, and nothing was shut off unnecessarily." Press Enter for the report, or `q` to quit.

## How a job is judged

A job that isn't safe gets a report of the routes to the hose, pipe by pipe, and the steps that would make it safe. A safe job can still have faults: something shut off unnecessarily, a missing tag, a drain left gushing, or no proof that the hose is dead.

The program knows one way to do each job, called the *textbook's*. It shuts the nearest valves that hold, all round the hose, and opens a drain. You're expected to keep water going to the machines that it does.

A little under half of the mechanic's and master's plants have one *worn valve*, which passes a trickle where it should stop the water. So a gauge at zero can fool you, and there are just two ways to *prove the hose dead*, after you last turn a valve or a pump:
- Stand at an open drain that the hose can empty through, and see that it's dry.
- Stand at a gauge on the hose's own pipe, and see that it reads zero. This counts only while the hose can't empty through any drain, even a trickling one.

## What's proved

These hold in any plant, with or without a worn valve, after any moves in one job. They're about the program's model of the pipes and its judgment of your job. That the screen shows those truly is only tested, and the proofs don't rule out a crash or an endless search.

**Water and tags**
- A pipe that gets more than a trickle from a source has pressure, even with a drain open.
- A pipe keeps its pressure until it can empty through an open drain that isn't gushing, and then loses it.
- Nothing moves while it's tagged.
- `u` moves at most one valve, drain or pump, and never moves you. When it says that there's nothing to take back, they're all as you found them.

**The verdict**
- The hose is called safe just when it has no pressure and no source can reach it, even by a trickle. It's always called safe if you've proved it dead.
- Every failure has an unbroken list of pipes from the hose to each source that reaches it, or else to trapped pressure.
- The steps under "To make it safe" do make it safe, and leave no drain gushing, though they don't mention tags that are in the way. Any reason that's given for a step is true.
- The textbook's job makes the hose safe.

**Faults in the work**
- Your job would still have been safe if you had touched none of the valves and pumps that are called unnecessary. A failed job is judged as if you had then done its steps. An empty list doesn't mean that you shut off the least that you could.
- Once the job is finished, you can put those back and the hose stays safe, unless you're warned of trapped pressure. No drain then gushes but those that the report names.
- A machine is listed as left without water just if it has lost its supply, and the textbook's job would have kept it supplied.
- After a faultless job, you have proved the hose dead, no drain is gushing, and turning any one thing that has no tag leaves the hose safe.

`stet prove --list-claims` lists every claim in full.

## What's checked as it runs

The generator tries plants until one passes these checks. It's proved that the last two hold of every plant that it offers. That it always finds one is only tested, and it can take a second or so.
- The textbook has a job for the plant. If a valve is worn, that job has been done and judged faultless.
- That job keeps a machine supplied, and leaves none on a sump pump alone. Telling which pumps those are is only tested.
- No *job from the drawing* makes the hose safe. That's one that shuts some or all of what the textbook would shut on the drawing, and then opens any of the drawing's drains. A job that shuts farther valves may work without your finding an alteration.

`--worn` repeats only the first check. The proofs also rely on checks that labels don't clash, and that no drain is open at the start.

## What's only tested

- **The screen.** Tests trace the pipes from the map's characters, work out the pressure for themselves, and compare that with the gauges, drains, machines, verdict and report. Others press the keys, and do the worked job above.
- **Your actions.** Only tests show that walking onto a drain or a gauge counts as seeing it, and that dangerous calls are counted rightly.
- **The report's choices.** These are which routes it lists, which steps get a reason, and which of two valves in a row it blames. The steps never shut the worn valve, shut drains last, and never earn you more blame for shutting things off.
- **The warnings.** You're warned of a drain only if it would gush, and shutting it lets no pressure into the hose without a warning. The warning of trapped pressure is cautious, and is sometimes given for nothing.
- **The textbook.** It shuts the nearest valves, and no other choice of valves to shut leaves fewer machines dry. Opening a valve that's usually shut sometimes does.
- **The plants.** Each room can be walked to, each job can be done without a fault, and a worn valve is one that the textbook would have relied on. What `--worn` refuses is tested too.
