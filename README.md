# Walking Down the Pipes

A maintenance trainer for the terminal. A hose has to come off somewhere in a generated pump house. Cut it off from every source, drain it, tag your valves and prove it dead, and leave the rest of the plant running, with no drain gushing. You have a drawing, but the plant has been altered since, so shutting the valves that it shows nearest to the hose and opening its drains won't make the hose safe. A job that shuts farther valves may work without your finding an alteration. A little under half of the mechanic's and master's plants also have a worn valve that passes a trickle, so a gauge at zero can fool you. To prove the hose dead after your last valve or pump, stand at an open drain that the hose can empty through, and see that it's dry. A gauge at zero on the hose's own pipe also counts, but only while the hose can't empty through any drain, even a trickling one.

    ▒▒▒▒▒▒▒▒▒▒▒▒▒▒▒▒▒▒▒▒▒▒▒▒▒▒▒▒▒▒▒▒▒▒▒▒▒▒▒▒▒▒▒▒▒▒▒▒▒
    ▒            E2  V7     ▒                       ▒
    ▒           ■───○───┐   ▒
    ▒        M1      V1 │   ▒                       ▒
    ▒       M───┬──@●───┴──────   old scullery      ▒
    ▒           │V4  D1     ▒                       ▒
    ▒           ○───Y───┬──────                     ▒
    ▒                   │   ▒                       ▒
    ▒▒▒▒▒▒▒▒▒▒▒   ▒▒▒▒▒▒│▒▒▒▒▒▒▒▒▒▒▒▒▒▒▒▒▒▒▒▒▒▒▒▒▒▒▒▒

When you declare the hose ready, you see the real plant with the remaining routes for pressure, and a report that lists those routes pipe by pipe, along with whatever you shut off unnecessarily, and any drain to shut before you put that back. After a failure it gives the steps that would make the hose safe, and says why you have to shut anything that's on none of the routes. After a safe job it lists any missing tags and gushing drains, and says if you didn't prove the hose dead.

## Running it

    stet build
    tmp/main                      # a random plant
    tmp/main 7 --level master     # plant 7 at the hardest level
    tmp/main 0 --worn V4          # plant 0 with V4 worn, or --worn none

The levels are `apprentice`, `mechanic` and `master`. `--worn` needs a plant's number, and holds for that plant alone. It's refused if the textbook then has no way to do the job without a fault. Otherwise the choice is yours, even if it leaves every machine dry or lets a job from the drawing work. The screen is laid out for a UTF-8 terminal of at least 80 by 24, and the larger plants scroll.

| Key | What it does |
|-|-|
| arrows, or h j k l | Walk. Stand at a gauge, a drain or a machine to read it |
| Space | Turn a valve, a drain or a pump |
| u | Take back your last turn, from anywhere, unless what you turned has a tag on it. Press it again for the turn before |
| t | Hang a tag, or take it off |
| c | Chalk a pipe, to pick it up again beyond a wall |
| d | Look at the drawing |
| Enter | At the hose, declare it ready |
| ? | Show the work order and the symbols |
| q | Quit |

After a verdict, Enter switches between the map and the report, the arrows or j and k scroll a long report, Esc goes back to work, r restarts, n goes to the next plant, and + or - to a harder or an easier one.

## What's proved
These hold in any plant, with or without a worn valve, after any moves. A source *reaches* a pipe if even a trickle gets there, and *supplies* it if more than a trickle does. The *textbook* is the program's own way to do the job, by shutting the nearest sound valves and opening a drain.

The rules share two gaps:
- They're about the program's model of the pipes, and the verdict that it works out. That the screen shows those truly is only tested: the map, what gauges and drains read, the words SAFE and NOT SAFE, and the report's lines.
- The textbook's job is proved to make the hose safe. That it shuts the nearest valves, and spares the machines that it can, is only tested.

**Pressure**
- A pipe that a source supplies has pressure, even with a drain open. One that only a trickle reaches has pressure unless it can empty through a drain.
- Trapped pressure spreads through every valve that lets it pass, including a worn one. Pressure comes from nowhere else.
- A pipe keeps its pressure until it can empty through an open drain that's dry or only trickling. A pipe that can does lose its pressure.
- Short of restarting or going to another plant, nothing that you do releases pressure in any other way, or moves what's tagged.

**Taking back a turn**
- It moves just the valve, drain or pump of the last turn that you haven't yet taken back. If that's tagged, or no turn is left, nothing moves. It never moves you, or changes your chalk, your tags or your count of dangerous calls.
- It's a move like any other, so all that's said here of pressure, tags and the verdict holds after it. If it moves a valve or a pump, your earlier proof that the hose is dead no longer counts.
- It says "There's nothing to take back." just when no turn is left, and then every valve, drain and pump is in the position that you found it in.

**The verdict**
- The hose is never called safe while it holds pressure, or while a source or a pipe that holds pressure has a route to it, even through a worn valve. It's never called dangerous while it has no pressure and no source reaches it.
- If you've proved the hose dead, and turned no valve or pump since, it's called safe. Only the dry drain and the gauge that are described at the top of this page count as proof. That walking onto one counts as looking at it is only tested.
- Every failure has at least one list of pipes, and one for each source that reaches the hose. Each list starts at the hose, is unbroken, and ends at the running source that it names, or at a pipe with trapped pressure.
- The steps under "To make it safe" do make it safe and leave no drain gushing, and there are some just when it isn't safe. They don't mention any tags that you have to take off first.
- A step's reason, such as "or M1 will feed the hose", is true of what would happen if you left out just that step. It names a drain only if no source would reach the hose, and the hose empties through that drain when you do every step.
- The verdict's pages hold the verdict on your job as it stands, worked out from the real plant's network and not the drawing's.

**Faults in the work**
- A valve or a pump is called unnecessary only if you found it open and left it shut. Had you never touched anything on that list, your other moves would still have made the hose safe. A failed job is judged as if you had gone on to do "To make it safe".
- Some valves and pumps are excused, and never called unnecessary: the worn valve, whatever the textbook would shut if that valve were sound, and the hand valves on a pipe that the hose's own pipe feeds through a one-way valve.
- Whatever else you found open and left shut was needed, once the listed ones are left alone. It may have been needed only for a while, or only for your way of doing the job, so an empty list doesn't mean that you shut off the least that you could.
- After a safe job, you could put back everything that's called unnecessary, and no source would reach the hose.
- Unless you're warned of trapped pressure, you can finish the job and then put back any of those, in any order, and the hose stays safe.
- If you finish the job, shut the drains that you're warned of or that are listed as left gushing, and put back any of those valves and pumps, no drain gushes.
- A machine is listed as left without water just if it has lost its supply, and the textbook's job would have kept it supplied.
- After a safe job, a shut valve or a stopped pump is listed as not tagged just if it has no tag, and turning it alone would let pressure or a trickle into the hose. After a faultless job, turning any one thing that has no tag leaves the hose safe.
- After a safe job, just the open drains that a source supplies are listed as left gushing, and after a failed job none is. A job is never faultless while a drain is gushing.
- You're told "Not proved dead" just if the hose is safe and you haven't proved it dead. A job is never faultless without that proof.

The proofs are about calls that return, and don't rule out a crash or an endless search.

## What's checked as it runs
- A plant is offered only if a textbook job has been found for it.
- Each plant is checked for these, both before and after a valve is worn. It's proved that they hold of every plant that's generated, but `--worn` doesn't repeat the checks.
  - The textbook's job keeps at least one machine supplied.
  - It leaves no machine supplied only by a sump pump. Telling which pumps those are is only tested.
  - No *job from the drawing* makes the real hose safe. That's one that shuts some or all of what the textbook would shut on the drawing, in any order, and then opens any of the drawing's drains. Other jobs that look right on the drawing may work.
- A valve is worn only if the textbook's job has then been done on that plant, and judged faultless.
- No valve has the label of another valve, a source or a drain, and no source has a drain's. The proof that the textbook plan works depends on that.
- No drain is open at the start, and no drawn drain has the label of a real valve or pump. The proof about jobs from the drawing depends on that.

## What's only tested
- That the network is the one on the screen. On plants of each level, a test traces the characters of the verdict's map after every move, and works out the pressure from those and the report's word on which valve is worn. It compares each pipe's extent and pressure, the gauges, drains and machines, the worn valve's hiss, which sources are blamed, each pipe of each route, and the lines that are drawn heavy.
- The report's lines. A test reads them back against the traced map and drawing, and carries out "To make it safe" from its words. Another scrolls through long reports at 80 by 24.
- Which routes are listed: the shortest to each source, one past each valve that's still to be shut and feeds the hose, and the one to the farthest trapped pipe.
- Which steps have a reason: each that shuts a valve or stops a pump that no route names, and no other. That it names the first source and drain that fit.
- Which plants have a worn valve, that the textbook would have relied on it, and what `--worn` refuses.
- That the steps never shut the worn valve, and that they shut drains last, and only those that would be gushing.
- That `u` takes back one turn, and only while you're at work, the wording of its other notices, and that you then see just the drain or gauge that you're standing at.
- That declaring again counts as another dangerous call just if you've turned something since, or taken a turn back.
- That doing as "To make it safe" says never gets another machine or valve listed as shut off or dry unnecessarily.
- That the warning of trapped pressure isn't given for nothing, in some sample jobs. It can be in others.
- That you're warned of a drain only if it would start gushing, and in order of number. That shutting those drains doesn't let trapped pressure into the hose without a warning.
- That no other choice of valves to shut leaves fewer machines dry than the textbook's. Opening a cross-tie that's usually shut sometimes does.
- Which of two valves in a row is blamed.
- That each room can be walked to, and that generated plants can be finished without a fault. The generator retries until it succeeds, which can take a second or so for a master's plant.
- That any one fault costs a job its faultless grade, what each key does, and the rest of the screens.
