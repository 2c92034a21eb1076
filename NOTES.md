# Notes

## Rules that must always hold
1. I'm never told that the hose is safe while water from a source can reach it, even as a trickle.
2. A section that I close off stays pressurized until it's drained, and draining it does release it.
3. Every failure comes with an unbroken list of pipes from the hose to a source or to trapped pressure.
4. The verdict follows the pipes that I can walk along, whatever the drawing says.
5. I'm never blamed for shutting off something that the job needed.
6. Every pump house can be walked, and its job can be done without a fault, worn valve and all.
7. Nothing that I've tagged moves until I take the tag off.
8. I'm never graded faultless while a drain is gushing.
9. If I do all that "To make it safe" says, the hose is safe and no drain is gushing.
10. The reason that's given for a step is true of the real pipes.
11. If I've proved the hose dead, and turned no valve or pump since, the verdict is SAFE.
12. One press of `u` moves at most one valve, drain or pump, and never moves me.
13. When I'm told that there's nothing to take back, every valve, drain and pump is in the position that I found it in.
14. In a plant that I'm offered without `--worn`, the textbook's job keeps a machine supplied, and leaves none on a sump pump alone.
15. In such a plant, no job from the drawing makes the hose safe.
16. If I finish the job, shut the drains that the report warns of or lists as gushing, and put back any of what it calls unnecessary, no drain gushes.

## Other rules

### Water
- A pipe is at 6 bar or at none. Every valve holds, unless it's the worn one.
- The town main and a roof tank are always on. A pump is a source only while it runs, and a stopped one lets no pressure out.
- An open drain gushes if a source reaches it by more than a trickle, and trickles if only a trickle does. A drain may be shut again once it has done its work.
- Trapped pressure spreads through any valve that lets it pass before it drains, so it can lodge behind a one-way valve. It spreads and drains through the worn valve too.
- A pipe that only a trickle reaches is at 0.0 bar while it can empty through a drain, and otherwise at 6.0. A machine on it has lost its supply.
- Nothing empties through a gushing drain, or by way of a pipe that's at a source's full pressure, even if the worn valve leads on from there to an open drain.

### Plants
- A level's plant has one, two or three dangerous alterations, and one added machine. The kinds are a bypass with a hand valve, a bypass with a one-way valve, a sump pump, a valve that was removed, and a one-way valve in front of the drain.
- With every valve sound, a plant meets rules 14 and 15, every machine starts with water, and the textbook's job keeps more than half of them supplied. Otherwise its number gives another plant.
- The textbook's whole job on the drawing also fails in the real plant, even if it opens a cross-tie.
- The worn valve is a hand or one-way valve. If the first choice would break rule 14 or 15, another is worn, or none if there's no other. It changes no pipe, and nothing on the drawing. Apprentice plants have none.
- `--worn` chooses for that plant alone, at any level, restarts included. It's refused like any bad option if there's no plant number (even with `none`) or no such valve, or if the textbook then has no job without a fault. That holds even if she could do the job by draining the hose into the trickle, closing it off and reading its gauge, as with `96 --worn V1`.

### At work
- The work order warns of gushing drains and worn valves, and asks for the proof.
- Opening a drain that then trickles says "A trickle of water runs out, and doesn't stop." It then "is open and trickling".
- While any drain is trickling, the worn valve's description ends with "It hisses.", on a second line if there's no room. Otherwise it looks sound until the verdict.
- She can prove the hose dead in passing, and nothing tells her that it has counted. Turning a drain doesn't undo her proof.
- She can go back to work after a failure, and a later report counts her dangerous calls. A fault in a safe job isn't one. Declaring again is another only if she has turned something since, or taken a turn back, even if all is as it was. A turn that a tag refuses doesn't count. A restart clears the count, and nothing is saved.

### Taking back a turn
- `u` does nothing on the work order, the drawing or the verdict's pages.
- It goes as far back as the start of the job, even past a declaration. A turn is taken back only once, there's no redo, and a new turn goes on top of those that are left. Her chalk, her tags and her dangerous calls aren't taken back.
- It does to the water, and to her proof, just what turning the thing by hand would. So it restores neither the earlier pressure nor an earlier proof. She then sees the drain or gauge that she's standing at, which may be proof, but no other.
- The notice is like "Taken back: valve V6 is open again.", with "open", "shut", "running" or "stopped". With no turn left, it's "There's nothing to take back."
- At a tag, it's like "The tag on valve V4 says DO NOT OPERATE. Take it off first, with t." That turn is still the next to be taken back.

### The report on a failure
- If the hose is at 0.0 bar, the headline is "NOT SAFE. Water is still reaching the hose."
- It lists the shortest route to each source, and a route past each valve or pump that's still to be shut and would feed the hose once the others were. One that only feeds the drain has no route. A route to trapped pressure ends at the farthest pipe that holds it.
- A route that names the worn valve adds "(worn)", after any "(not drawn)". In every report, "What the drawing didn't show" ends by naming that valve.
- "To make it safe" builds on what she has shut, and doesn't include the proof. If that would cut off a machine that still has water and needn't lose it, the steps begin by putting back what's to blame. They end by shutting just the drains that the other steps would leave gushing, even one that's dry until then.
- A step that shuts a valve or stops a pump that no route names ends with what would happen if she left out only that step: ", or M1 will feed the hose" if even a trickle would reach it, and otherwise ", or M1 will feed drain D1". That's a drain that the hose empties through when she does every step. Of several sources or drains, the first by letter and then by number is named.

### Faults in the work
- A valve or a pump is unnecessary if she found it open, has left it shut, and could have left it alone throughout. So one that the job needed for a while isn't, and one that only stops a drain gushing or now holds back trapped pressure is. If either of two would have done, only one is listed.
- These are never unnecessary, though the machines that they leave dry, and any other valves that they make needless, are judged as usual:
  - the worn valve, and all that the textbook would shut if it were sound, even a valve that leads only to a machine
  - any hand valve on a pipe that a one-way valve leads into from the hose's own.
- "If you put any of that back" has any warning of trapped pressure, which tells her to drain the hose again. Then each open drain that would start gushing if she put it all back has a line, in order of number, like "Drain D3 in the boiler room (not drawn) would gush, so shut it first." A warning isn't a fault.
- A tag is needed on each valve or pump that would by itself let pressure or a trickle into the hose again, even a valve that was found shut.
- Only a safe job's report has "Not tagged, though turning it would let water into the hose", "Left gushing" and "Not proved dead", in that order. The last names no drain.
