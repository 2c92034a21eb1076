# Notes

## Open questions
None.

## Rules that must always hold
1. I'm never told that the hose is safe while water from a source can reach it.
2. A section that I close off stays pressurized until it's drained, and draining it does release it.
3. Every failure comes with an unbroken list of pipes from the hose to a source or to trapped pressure.
4. The verdict follows the pipes that I can walk along, whatever the drawing says.
5. I'm never blamed for shutting off something that the job needed.
6. Every pump house can be walked, and its job can be done without a fault.
7. Nothing that I've tagged moves until I take the tag off.
8. I'm never graded faultless while a drain is gushing.
9. If I do all that "To make it safe" says, the hose is safe and no drain is gushing.
10. The reason that's given for a step is true of the real pipes.

## Other rules
- A pipe is at 6 bar or at none. Nothing leaks, and a one-way valve always holds.
- The town main and a roof tank are always on. A pump is a source only while it runs, and a stopped one lets no pressure out.
- A drain that a source is still feeding gushes, and relieves nothing. A drain may be shut again once it has done its work.
- Once the hose is safe, each drain that's gushing is listed under "Left gushing", after the missing tags. That's a fault in the work, and not a dangerous call. The work order warns her of it.
- Trapped pressure spreads through a valve that's opened before it drains, so it can lodge behind a one-way valve.
- A failure lists the shortest route to each source, and a route past each valve or pump that's still to be shut and would feed the hose once the others were. One that only feeds the drain has no route. Trapped pressure is listed only if no source reaches the hose, and its route ends at the farthest pipe that holds it.
- "To make it safe" builds on what she has shut. If that would cut off a machine that still has water and needn't lose it, the steps begin by putting back what's to blame.
- A failed job has no "Left gushing". Its steps end by shutting just the drains that the other steps would leave gushing, even one that's dry until a step reopens a valve.
- A step that shuts a valve or stops a pump that no route names ends with what would happen if she left out only that step: ", or M1 will feed the hose" if a source would reach it, and otherwise ", or M1 will feed drain D1". That's a drain that the hose empties through when she does every step. Of several sources or drains, the first by letter and then by number is named.
- Equipment that's shut off unnecessarily means both the valves and pumps, and the machines left dry. The report lists both.
- Something that the job needed for a while isn't listed, even if she could have put it back since.
- Only what's still shut at the declaration can be called unnecessary. If either of two would have done, only one is listed.
- A valve that she needn't have shut is listed even if it now holds back trapped pressure. The report then warns her to drain the hose again if she puts it back. The warning is cautious, and now and then that pressure would only have run out of a drain.
- A machine is listed as dry unnecessarily only if shutting the valves nearest to the hose would have kept it supplied. She isn't expected to open a shut cross-tie to keep a machine supplied.
- A tag is needed on each valve or pump that would by itself pressurize the hose again, even a valve that was found shut. Tags are judged only once the hose is safe, and a missing one is a fault in the work, not a failure.
- She sees the room that she's in, and remembers those that she has visited.
- She can go back to work after a failure, and a later report counts her dangerous calls. Declaring again isn't another unless she has turned something since, even if she turned it back. Walking, chalking, tagging and a turn that a tag refuses aren't turning. A restart clears the count. Nothing is saved.
- A level's plant has one, two or three dangerous alterations, and one added machine. The kinds are a bypass with a hand valve, a bypass with a one-way valve, a sump pump, a valve that was removed, and a one-way valve in front of the drain.
