# Notes

## Open questions
- Does a missing tag fail the job? The spec says that every failure is explained by a list of pipes, and a missing tag has none. So the hose is called safe, and the report lists the tag as a fault in the work.
- Is "equipment that she shut off unnecessarily" the valves and pumps that she shut, or the machines that lost their water? The report lists both.
- Is it a fault to leave something off once the job has stopped needing it? Today it's never listed, because of rule 5, even if she put it back and then shut it again. In apprentice plant 0, turning P1 V1 D1 D1 V4 V8 V1 leaves the well pump stopped, and is faultless once it's tagged up. The alternative is to list whatever could be put back now.
- Should she be expected to open a shut cross-tie to keep a machine supplied? Today she isn't. In master plant 30, a faultless job leaves E1 and E5 dry, though opening V11 and shutting V6 would supply both. About one master's plant in thirty is like that.
- Is it a fault to leave a drain gushing elsewhere in the plant? Today it isn't, so in apprentice plant 0 she can leave D2 open and be faultless.
- Should she be able to read a report again after going back to work? Today she has to declare again, and that counts as another dangerous call.

## Rules that must always hold
1. I'm never told that the hose is safe while water from a source can reach it.
2. A section that I close off stays pressurized until it's drained, and draining it does release it.
3. Every failure comes with an unbroken list of pipes from the hose to a source or to trapped pressure.
4. The verdict follows the pipes that I can walk along, whatever the drawing says.
5. I'm never blamed for shutting off something that the job needed.
6. Every pump house can be walked, and its job can be done without a fault.
7. Nothing that I've tagged moves until I take the tag off.

## Other rules
- A pipe is at 6 bar or at none. Nothing leaks, and a one-way valve always holds.
- The town main and a roof tank are always on. A pump is a source only while it runs, and a stopped one lets no pressure out.
- A drain that a source is still feeding gushes, and relieves nothing. A drain may be shut again once it has done its work.
- Trapped pressure spreads through a valve that's opened before it drains, so it can lodge behind a one-way valve.
- A failure lists the shortest route to each source, and a route past each valve or pump that's still to be shut and would feed the hose once the others were. One that only feeds the drain has no route. Trapped pressure is listed only if no source reaches the hose, and its route ends at the farthest pipe that holds it.
- "To make it safe" builds on what she has shut. If that would cut off a machine that still has water and needn't lose it, the steps begin by putting back what's to blame.
- Only what's still shut at the declaration can be called unnecessary. If either of two would have done, only one is listed.
- A valve that she needn't have shut is listed even if it now holds back trapped pressure. The report then warns her to drain the hose again if she puts it back. The warning is cautious, and now and then that pressure would only have run out of a drain.
- A machine is listed as dry unnecessarily only if shutting the valves nearest to the hose would have kept it supplied.
- A tag is needed on each valve or pump that would by itself pressurize the hose again, even a valve that was found shut. Tags are judged only once the hose is safe.
- She sees the room that she's in, and remembers those that she has visited.
- She can go back to work after a failure, and a later report counts her dangerous calls. A restart clears the count. Nothing is saved.
- A level's plant has one, two or three dangerous alterations, and one added machine. The kinds are a bypass with a hand valve, a bypass with a one-way valve, a sump pump, a valve that was removed, and a one-way valve in front of the drain.
