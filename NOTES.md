# Notes

## Open questions
None.

## Rules that must always hold
1. I'm never told that the hose is safe while water from a source can reach it, even as a trickle.
2. A section that I close off stays pressurized until it's drained, and draining it does release it.
3. Every failure comes with an unbroken list of pipes from the hose to a source or to trapped pressure.
4. The verdict follows the pipes that I can walk along, whatever the drawing says.
5. I'm never blamed for shutting off something that the job needed.
6. Every pump house can be walked, and its job can be done without a fault, worn valve and all.
7. Nothing that I've tagged moves until I take the tag off.
8. I'm never graded faultless while a drain is gushing.
9. If I do all that "To make it safe" says, the hose is safe and no drain is gushing.
10. The reason that's given for a step is true of the real pipes.
11. If I've proved the hose dead, and turned no valve or pump since, the verdict is SAFE.
12. One press of `u` moves at most one valve, drain or pump, and never moves me.
13. When I'm told that there's nothing to take back, every valve, drain and pump is in the position that I found it in.
14. In a plant that I'm offered without `--worn`, the textbook's job keeps a machine supplied, and leaves none on a sump pump alone.
15. In such a plant, no job from the drawing makes the hose safe.
16. If I finish the job, shut the drains that the report warns of or lists as gushing, and put back any of what it calls unnecessary, no drain gushes.

## Other rules
- A pipe is at 6 bar or at none. Every valve holds, unless it's the plant's one worn valve.
- The town main and a roof tank are always on. A pump is a source only while it runs, and a stopped one lets no pressure out.
- An open drain that a source reaches by more than a trickle gushes, and relieves nothing. A drain may be shut again once it has done its work.
- Once the hose is safe, each drain that's gushing is listed under "Left gushing", after the missing tags. That's a fault in the work, and not a dangerous call. The work order warns her of it.
- Trapped pressure spreads through a valve that's opened before it drains, so it can lodge behind a one-way valve.
- A failure lists the shortest route to each source, and a route past each valve or pump that's still to be shut and would feed the hose once the others were. One that only feeds the drain has no route. Trapped pressure is listed only if no source reaches the hose, and its route ends at the farthest pipe that holds it.
- "To make it safe" builds on what she has shut. If that would cut off a machine that still has water and needn't lose it, the steps begin by putting back what's to blame.
- A failed job has no "Left gushing". Its steps end by shutting just the drains that the other steps would leave gushing, even one that's dry until a step reopens a valve.
- A step that shuts a valve or stops a pump that no route names ends with what would happen if she left out only that step: ", or M1 will feed the hose" if a source would reach it, and otherwise ", or M1 will feed drain D1". That's a drain that the hose empties through when she does every step. Of several sources or drains, the first by letter and then by number is named.
- Equipment that's shut off unnecessarily means both the valves and pumps, and the machines left dry. The report lists both.
- Something that the job needed for a while isn't listed, even if she could have put it back since.
- Where a one-way valve leads out of the hose's own pipe, no hand valve on the pipe that it leads into is ever unnecessary. Machines that this leaves dry are judged as usual, and so is any other valve that she has shut, even if it's her backup that makes it unnecessary.
- A valve that's shut only to stop a drain gushing is unnecessary.
- Only what's still shut at the declaration can be called unnecessary. If either of two would have done, only one is listed.
- A valve that she needn't have shut is listed even if it now holds back trapped pressure. The report then warns her to drain the hose again if she puts it back. The warning is cautious, and now and then that pressure would only have run out of a drain.
- Under "If you put any of that back", after any line on trapped pressure, each open drain that isn't gushing, and would be if she put back all that's listed, has a line like "Drain D2 in the meter room would gush, so shut it first." They're in order of number, with "(not drawn)" after the room as elsewhere. A failed job is judged as if she had done "To make it safe". The warning isn't a fault in the work.
- A machine is listed as dry unnecessarily only if shutting the sound valves nearest to the hose would have kept it supplied. She isn't expected to open a shut cross-tie to keep a machine supplied.
- A tag is needed on each valve or pump that would by itself let pressure or a trickle into the hose again, even a valve that was found shut. Tags are judged only once the hose is safe, and a missing one is a fault in the work, not a failure. The heading is always "Not tagged, though turning it would let water into the hose".
- She sees the room that she's in, and remembers those that she has visited.
- She can go back to work after a failure, and a later report counts her dangerous calls. Declaring again isn't another unless she has turned something since, even if she turned it back or took the turn back. Taking a turn back is itself turning. Walking, chalking, tagging and a turn that a tag refuses aren't turning. A restart clears the count. Nothing is saved.
- A level's plant has one, two or three dangerous alterations, and one added machine. The kinds are a bypass with a hand valve, a bypass with a one-way valve, a sump pump, a valve that was removed, and a one-way valve in front of the drain.
- A *job from the drawing* shuts some or all of what the textbook would shut on the drawing, and then opens any of the drawing's drains. A job that shuts farther valves may be faultless though she has missed an alteration.
- If a plant would break rule 14 or 15 with every valve sound, its number gives another plant.

### Worn valves
- A little under half of the mechanic's and master's plants have one, fixed by the plant's number, and apprentice plants have none. It's a hand or one-way valve that the textbook job would rely on if it were sound. If the first choice would break rule 14 or 15, another is worn, or none if there's no other. It changes no pipe, and nothing on the drawing.
- `--worn V4` or `--worn none` chooses for that plant alone, at any level, restarts included. It's refused like any bad option if there's no plant number or no such valve, or if the textbook then has no job without a fault. That holds even if she could do the job by draining the hose into the trickle, closing it off and reading its gauge, as with `96 --worn V1`. `--worn none` needs a plant number too. It isn't refused for breaking rule 14 or 15.
- Where a sound valve would stop water, the worn one passes a trickle. A source reaches whatever its trickle reaches, and trapped pressure spreads and drains through the worn valve too.
- An open drain that only a trickle reaches "is open and trickling". It isn't gushing, and does release pressure. A pipe that only a trickle reaches is at 0.0 bar while it can empty through such a drain, and otherwise at 6.0.
- Nothing empties by way of a pipe that's at a source's full pressure, even if the worn valve leads on from there to an open drain.
- Opening a drain that then trickles says "A trickle of water runs out, and doesn't stop."
- A machine that only a trickle reaches has lost its supply.
- While any drain is trickling, the worn valve's description ends with "It hisses.", on a second line if there's no room. Otherwise it looks sound until the verdict.
- A hose that a source reaches is never safe. If it's at 0.0 bar, the headline is "NOT SAFE. Water is still reaching the hose."
- A route that names the worn valve adds "(worn)", after any "(not drawn)". "What the drawing didn't show" ends by naming it.
- The steps never shut the worn valve, and their reasons count a trickle as feeding.
- The worn valve is never unnecessary, and nor is anything that the textbook job would shut if it were sound. That's every valve round the hose's section, even one that leads only to a machine.

### Proving the hose dead
- In every plant, she has to prove the hose dead after she last turns a valve or a pump. Turning a drain doesn't undo her proof.
- She proves it by standing, even in passing, at an open, dry drain that the hose can empty through, or at a gauge on the hose's own pipe that reads 0.0 while the hose has no open drain to empty through. Nothing tells her beforehand that it has counted.
- The hose can empty through a trickling drain, but not through a gushing one, so a gushing drain doesn't stop the gauge from counting.
- "To make it safe" doesn't include the proof.
- A safe job without that lists "Not proved dead", after "Left gushing", and names no drain. That's a fault in the work, and not a dangerous call. A failed job doesn't list it.
- The work order warns of worn valves, and asks for the proof.

### Taking back a turn
- While she's at work, `u` puts the valve, drain or pump that she last turned back in the position that it had, from wherever she's standing. It does nothing on the work order, the drawing or the verdict's pages.
- The notice is like "Taken back: valve V6 is open again." A valve or a drain is "open" or "shut", and a pump is "running" or "stopped". With no turn left, it's "There's nothing to take back."
- Each press takes back the turn before, as far as the start of the job, even past a declaration. A turn is taken back only once, there's no redo, and a new turn goes on top of those that are left. A restart or another plant begins with none.
- Her walking, her chalk, her tags and her dangerous calls aren't taken back.
- If what she last turned has a tag on it, the tag wins and nothing moves. The notice is like "The tag on valve V4 says DO NOT OPERATE. Take it off first, with t." That turn is still the next to be taken back, and `u` doesn't skip to an earlier one.
- The water does just what it would if she had turned the thing back by hand. Pressure that she has drained doesn't return, and pressure that she has let in stays until it's drained.
- Taking back the turn of a valve or a pump undoes her proof that the hose is dead, and never restores an earlier one. She sees the drain or gauge that she's standing at afterward, which may be proof, but not a drain that `u` opens somewhere else.
