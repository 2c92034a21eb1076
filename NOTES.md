# Notes

## Open questions
- Does a missing tag fail the job? The spec says that every failure is explained by a list of pipes, and a missing tag has none. So the hose is called safe, and the report lists the tag as a fault in the work.
- Is "equipment that she shut off unnecessarily" the valves and pumps that she shut, or the machines that lost their water? The report lists both.

## Rules that must always hold
1. I'm never told that the hose is safe while water from a source can reach it.
2. A section that I close off stays pressurized until it's drained, and draining it does release it.
3. Every failure comes with an unbroken list of pipes from the hose to a source or to trapped pressure.
4. The verdict follows the pipes that I can walk along, whatever the drawing says.
5. I'm never blamed for shutting off something that the job needed.
6. Every pump house can be walked, and its job can be done without a fault.
7. Nothing that I've tagged moves until I take the tag off.
