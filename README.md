# Walking Down the Pipes

A maintenance trainer for the terminal. A hose has to come off somewhere in a generated pump house. Cut it off from every source, drain it, tag your valves and prove it dead, and leave the rest of the plant running, with no drain gushing. You have a drawing, but the plant has been altered since, and trusting the drawing leaves the hose under pressure. About half of the mechanic's and master's plants also have a worn valve that passes a trickle, so a gauge at zero can fool you. After your last valve or pump, stand at an open drain for the hose and see that it's dry, or with no such drain open, read the gauge on the hose's own pipe.

    ▒▒▒▒▒▒▒▒▒▒▒▒▒▒▒▒▒▒▒▒▒▒▒▒▒▒▒▒▒▒▒▒▒▒▒▒▒▒▒▒▒▒▒▒▒▒▒▒▒
    ▒            E2  V7     ▒                       ▒
    ▒           ■───○───┐   ▒
    ▒        M1      V1 │   ▒                       ▒
    ▒       M───┬──@●───┴──────   old scullery      ▒
    ▒           │V4  D1     ▒                       ▒
    ▒           ○───Y───┬──────                     ▒
    ▒                   │   ▒                       ▒
    ▒▒▒▒▒▒▒▒▒▒▒   ▒▒▒▒▒▒│▒▒▒▒▒▒▒▒▒▒▒▒▒▒▒▒▒▒▒▒▒▒▒▒▒▒▒▒

When you declare the hose ready, you see the real plant with the remaining routes for pressure, and a report that lists those routes pipe by pipe, along with whatever you shut off unnecessarily. After a failure it gives the steps that would make the hose safe, and says why you have to shut anything that's on none of the routes. After a safe job it lists any missing tags and gushing drains, and says if you didn't prove the hose dead.

## Running it

    stet build
    tmp/main                      # a random plant
    tmp/main 7 --level master     # plant 7 at the hardest level
    tmp/main 0 --worn V4          # plant 0 with V4 worn, or --worn none

The levels are `apprentice`, `mechanic` and `master`. `--worn` needs a plant's number, and holds for that plant alone. It's refused if the textbook then has no way to do the job without a fault. It's laid out for a UTF-8 terminal of at least 80 by 24, and the larger plants scroll.

| Key | What it does |
|-|-|
| arrows, or h j k l | Walk. Stand at a gauge, a drain or a machine to read it |
| Space | Turn a valve, a drain or a pump |
| u | Take back your last turn, from anywhere, unless what you turned has a tag on it. Press it again for the turn before |
| t | Hang a tag, or take it off |
| c | Chalk a pipe, to pick it up again beyond a wall |
| d | Look at the drawing |
| Enter | At the hose, declare it ready |
| ? | Show the work order and the symbols |
| q | Quit |

After a verdict, Enter switches between the map and the report, the arrows or j and k scroll a long report, Esc goes back to work, r restarts, n goes to the next plant, and + or - to a harder or an easier one.

## What's proved
These hold for any network of pipes and valves, with or without one worn valve, after any moves. A source reaches whatever its trickle reaches, and supplies what it reaches by more than a trickle. The proofs begin at the network and end at the verdict's lists. That the network is the one on the screen, and that the report puts those lists into the right words, are only tested.

**Pressure**
- Whatever a source supplies has pressure, and so has whatever a trickle reaches, unless it can empty through a drain. Trapped pressure spreads through every valve that lets it pass, including a worn one, and pressure comes from nowhere else.
- A pipe keeps its pressure until it can empty through an open drain that's dry or only trickling. A pipe that can does lose its pressure.
- Short of restarting or going to another plant, nothing that you do releases pressure in any other way, or moves what's tagged.

**Taking back a turn**
- Taking back a turn moves just the valve, drain or pump of your last turn that's left, or nothing if that's tagged or there's none. It never moves you, or changes your chalk, your tags or your count of dangerous calls.
- It's a move like any other, so all that's said here of pressure, tags and the verdict holds after it. If it moves a valve or a pump, your earlier proof that the hose is dead no longer counts.
- It says "There's nothing to take back." just when no turn is left, and then every valve, drain and pump is in the position that you found it in.

**The verdict**
- The hose is never called safe while it holds pressure, or while a source or a pipe that holds pressure has a route to it, even through a worn valve. It's never called dangerous while it has no pressure and no source reaches it.
- If you've proved the hose dead, and turned no valve or pump since, it's called safe. Just the dry drains and the gauges that are described above count as proof. That walking onto one counts as looking at it is only tested.
- Every failure has at least one list of pipes, and one for each source that reaches the hose. Each list starts at the hose, is unbroken, and ends at the running source that it names, or at a pipe with trapped pressure.
- The steps under "To make it safe" do make it safe and leave no drain gushing, and there are some just when it isn't safe. They don't mention any tags that you have to take off first.
- A reason that's given for a step is true: if you did all the other steps, the source that it names would reach the hose, or else would reach the drain that it names. That drain is one that the hose empties through when you do them all, and it's named only if no source would reach the hose.
- The verdict's pages hold the verdict on your job as it stands, worked out from the real plant's network and not the drawing's.

**Faults in the work**
- A valve or a pump is called unnecessary only if you found it open and left it shut. Your job would have ended safe if you had left all of those alone, and wouldn't if you had also left alone any one other that you found open and left shut, and that isn't excused. For a failed job, that counts the steps that you missed. The record of your moves that this rests on is true and complete. So something that your job needed for a while isn't listed, even if you could have put it back since.
- Nothing that's excused is called unnecessary. That's each hand valve on a pipe that a one-way valve leads into from the hose's own, the worn valve, and all that the textbook would shut if that were sound.
- After a safe job, you could put back everything that's called unnecessary, and no source would reach the hose.
- Unless you're warned of trapped pressure, you can finish the job and then put back any of that, in any order, and the hose stays safe.
- A machine is listed just if it's dry, and the textbook's job, which is safe, would have kept it supplied.
- After a safe job, a tag is called missing from just those shut valves and stopped pumps that have none and would let pressure or a trickle into the hose. After a faultless job, turning any one thing that has no tag leaves the hose safe.
- After a safe job, just the open drains that a source supplies are listed as left gushing, and after a failed job none is. A job is never faultless while a drain is gushing.
- A job is told that it's not proved dead just if it's safe and has no proof, and it's never faultless without one.

The proofs are about calls that return, and don't rule out a crash or an endless search.

## What's checked as it runs
- A plant is offered only if a textbook plan has been found, and shutting the nearest valves on its drawing leaves the hose unsafe, even with all of the drawing's drains open. A valve that you make worn with `--worn` isn't held to the second.
- A valve is worn only if the textbook's job has then been done on that plant, and judged faultless.
- No valve has the label of another valve, a source or a drain, and no source has a drain's. The proof that the textbook plan works depends on that.

## What's only tested
- That the network is the one on the screen. On plants of each level, a test traces the characters of the verdict's map after every move, and works out the pressure from those and the report's word on which valve is worn. It compares each pipe's extent and pressure, the gauges, drains and machines, the worn valve's hiss, which sources are blamed, each pipe of each route, and the lines that are drawn heavy.
- The report's lines. A test reads them back against the traced map and drawing, and carries out "To make it safe" from its words. Another scrolls through long reports at 80 by 24.
- Which routes are listed: the shortest to each source, one past each valve that's still to be shut and feeds the hose, and the one to the farthest trapped pipe.
- Which steps have a reason: each that shuts a valve or stops a pump that no route names, and no other. That it names the first source and drain that fit.
- Which plants have a worn valve, that the textbook would have relied on it, and what `--worn` refuses.
- That the steps never shut the worn valve, and that they shut drains last, and only those that would be gushing.
- That `u` takes back one turn, and only while you're at work, the wording of its other notices, and that you then see just the drain or gauge that you're standing at.
- That declaring again counts as another dangerous call just if you've turned something since, or taken a turn back.
- That doing as "To make it safe" says never gets another machine or valve listed as shut off or dry unnecessarily.
- That the warning of trapped pressure isn't given for nothing, in some sample jobs. It can be in others.
- That no other choice of valves to shut leaves fewer machines dry than the textbook's. Opening a cross-tie that's usually shut sometimes does.
- Which of two valves in a row is blamed.
- That each room can be walked to, and that generated plants can be finished without a fault. The generator retries until it succeeds, which can take a second or so for a master's plant.
- That any one fault costs a job its faultless grade, what each key does, and the rest of the screens.
