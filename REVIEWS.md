# Reviews

## 2027-01-08, at 75aaa23
I found one bug, a small one. I saw no hose wrongly called safe, no broken route and no crash. Below, a list of labels is what she turns, in order.

### Bug: some plants can be done faultlessly by trusting the drawing
- **Input:** `tmp/main 13`. Turn V4 V5 D2, tag V4 and V5, go back to the hose and declare. That job comes from the drawing alone, where V4 and V5 are the nearest valves toward the sources, and V6 leads only to D2 and a machine. `tmp/main 55` is the same with V4 D3 and a tag on V4.
- **Right answer:** NOT SAFE, or else such a plant isn't offered. README.md says that "trusting the drawing leaves the hose under pressure", and that's the lesson that the trainer is for.
- **What it did:** "SAFE. The hose comes off dry, and nothing was shut off unnecessarily." She needn't notice any alteration.
- **How often:** in 166 of the first 40,000 apprentice plants, and in none of about 3,000 at each other level. The first question below is a commoner form of it.

### For the owner to decide
I saw each of these in the built program. None breaks a rule in NOTES.md.
1. Should a job that shuts farther valves be able to miss the alterations? In apprentice 0, V2 P1 D1 with V2 and P1 tagged is faultless both on the drawing and in the plant. She never finds the bypass, and stops a pump that V4 V8 D1 leaves running. Some job is faultless on both in 876 of 3,000 apprentice plants, 87 of 1,000 mechanic's and 6 of 500 master's.
2. Should a pump that's left off be listed, if the job needed it only for a while? In apprentice 0, P1 V1 D1 D1 V4 V8 V1, with V4 and V8 tagged and G2 read, is told that "nothing was shut off unnecessarily", with the well pump still stopped. NOTES.md has this as a rule.
3. Should she be warned that putting back what's unnecessary will set a drain gushing? In apprentice 0, V4 V8 D2 V1 P1 D1 lists V1 and P1. She puts them back, and the next report faults her for D2.
4. Should "Not proved dead" name a drain that would count? In `468 --worn V1`, P1 D1 V1 is told only to shut V4. She does, and sees that D1, which emptied the hose, is open and dry. She's then told to "check that an open drain for the hose is dry", since shutting V4 cut the hose off from D1. I saw the steps end like that only with `--worn`.
5. Should a step say that a tag is in its way? In apprentice 0, she tags V4 while it's open, and the steps say to shut it. The valve does tell her when she gets there. Likewise `u` stops at a tag, which is NOTES.md's open question.

### What I tried
- The textbook's job on 40,000 apprentice plants and about 3,000 and 4,000 at the other levels. Each was faultless.
- Over a million random jobs on plants of each level, and more with each valve worn in turn on 1,000 apprentice and about 280 master's plants. No step was idle, turned a thing twice, shut the worn valve, or lacked both a route and a reason. Doing the steps never got another valve or machine listed.
- In the built program, on a terminal: `u` after a verdict, against a tag and on a distant drain; 5,000 turns, all taken back; resizing from 1 by 1 to 300 by 100 on a scrolled report; going past the last plant; stray bytes and a paste; closing the terminal; and bad options.

## 2027-01-08, a second review, at 774e3bb
I found no new bug. The code hasn't changed, so the bug and the five questions above still stand.

### For the owner to decide
I saw each of these in the built program. None breaks a rule in SPEC.md, README.md or NOTES.md.

6. Should a worn valve be able to make shutting down the whole plant the right answer? In `3 --level mechanic`, turn V1 V3 D2, tag V1 and V3, and declare. Those are the two sources' own valves, so all four machines are dry, including the fire sprinklers, and she needn't find an alteration or the worn valve. She's told "nothing was shut off unnecessarily". With `--worn none`, the same job is faulted for three machines. The textbook leaves every machine dry in 2,116 of the first 20,000 mechanic's plants and 878 of the first 12,000 master's. All of those have a worn valve, and in the others it always keeps more than half supplied.
7. Should a sump pump count as a machine's supply? In apprentice 5698, the textbook's V1 V3 V6 D1 leaves the laundry, the canteen supply and the boiler fed only by sump pump P2, which isn't drawn. If she stops P2 as well, she's faulted for it and for all three machines. The textbook relies on a sump pump like that in 34 of 144,000 plants.
8. Should the heading for missing tags mention a trickle? In `0 --worn V4`, V4 V8 V2 V3 D1 lists V3 under "Not tagged, though turning it would pressurize the hose". She opens V3, and the hose's gauge G2 still reads 0.0 bar. The tag is needed, since a trickle reaches the hose, but the reason that she's given isn't true.

### What I tried
- 4,100 jobs typed into the built program on a terminal, on plants of each level. Each was the textbook's job with random slips, tags, `u` and early declarations. I compared the report with a separate model of NOTES.md's rules, which took each plant's network from the program and followed her every step. They agreed on the verdict, dry machines, gushing drains, missing tags, the proof (even in passing) and the count of dangerous calls. In the model, the steps made the hose safe with all that was called unnecessary left alone.
- Generating 100,000 apprentice, 20,000 mechanic's and 25,000 master's plants, including the last 1,000 numbers. None crashed, and the slowest took 0.7 s. In all but those 1,000, each valve that's drawn but gone is named under "What the drawing didn't show".
- Whether rule 5 can clash with proving the hose dead, where she drains the whole plant first and is then blamed for a textbook valve that only keeps its drain dry. I found no such case in those plants, or with each valve worn in turn on 3,500. The nearest was master's 9981, which is graded faultless.
- Whether a later alteration can make a removed valve harmless. It didn't in about 3,100 plants.
- Declaring after 2,000 turns in a master's plant, which was answered at once; the report's scrolling after switching pages and plants; `+` and `-`; Ctrl-Z and `fg`; Esc run together with another key; no color; and no terminal. The only oddity was that tmux's keypad Enter (`KPEnter`) didn't declare, where its main Enter did.

## 2027-01-08, the owner's answers
The bug and questions 3, 6, 7 and 8 are fixed. Questions 1, 2, 4 and 5 stay as they are, and a tag wins over `u`. NOTES.md has the rules. Apprentice 13, 55 and 5698 are now other plants, and mechanic's 3 has no worn valve.
