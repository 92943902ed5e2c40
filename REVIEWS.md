# Reviews

## 2027-01-09, at 6d5bf24
### What I tried
All of it was through the built program, on a terminal.
- 548 random plants with leaks, switched valves and every item's draft kept, against a separate model.
  On all 3,681 pages, the order, valves, drains, positions, lost supplies and offers agreed. On 12, an
  item that flow no longer passed through wasn't listed. Those that I looked at were in loops (gap 5).
- Keeping, marking and switching twice, a mark after keeping, the mouse, other keys at the question,
  terminals from 1x1 up, and long or Japanese tags and descriptions.
- Odd quotes and spaces in a plant file, and the sample cut at every byte, doubled, linked, piped and
  replaced while in use. A draft as the plant file, and an output that's closed or runs out of room.
- A ladder, a star, a ring and a grid of about 250,000 items. Each loads or opens in under a second.
  With 20 drafts kept on the grid, Ctrl-P took 11 s and `y` took 6 s.

### Bug
**Ctrl-Q does nothing at the question about printing.**
- Input: on the sample, `p101a`, Enter, Ctrl-K, `e120`, Enter, Ctrl-P, Ctrl-Q.
- Right: the program ends with code 0 and prints nothing. The ticket says "Ctrl-Q still quits at once
  and prints nothing", and README.md's table says "Quit without printing". Neither excepts the question.
- Seen: `Print 2 drafts?` stays up, however often Ctrl-Q is pressed, and a `y` then prints both drafts.
  It's the same with nothing kept, and after Ctrl-P and `n`. Esc and then Ctrl-Q does quit.

### Gaps for the owner to decide
Each was seen, and fits README.md or NOTES.md, but could hurt an operator. The worst is first.
1. **A relief valve counts as always flowing.** README.md says to record one as `one-way`, which can't
   be `closed`, and doesn't list this among the losses that can be hidden.
   - `S1 -> V1 -> P -> V2 -> J -> C` and `S2 -> RV -> J`: opening P says `Nothing outside loses flow`,
     though consumer C is left with only what RV relieves.
   - `S -> P -> J -> V1 -> E -> V2 -> O` and `J -> RV -> S`: opening E doesn't list pump P, which is
     left running against its relief valve. Without RV, it's listed.
2. **Drafts that are printed together know nothing of each other,** and don't say so.
   - On the sample, keep P-101B and print from E-120. One page closes V-122 for its boundary, and the
     next says that the reactor `could be fed by opening V-122`.
   - Take `leaking` off V-112, and print P-101A and P-101B. Neither page lists the reactor, which has
     no feed if both jobs go ahead.
3. **Any source stands in for any other.** With `FEED -> V1 -> P -> V2 -> R -> O` and `N2 -> V3 -> R`,
   opening P says `Nothing outside loses flow`, though reactor R is left with only its nitrogen.
4. **A kept draft can change or drop out unnoticed.**
   - Keep P-101A, mark V-104 from AN-104's screen, and print from E-120. P-101A's page has three valves
     to close, where four were on show when it was kept. Nothing says that it changed.
   - One that has lost its boundary is named only in the question, and not on paper. At 80x6 its tag
     is out of view, and at 80x5 so is the whole warning.
5. **The hidden losses that README.md lists are real:** the small take-off, the pumps between two
   sources, the two items side by side, and `J <-> BURNER`. Here's one more, with no two-way pipe. With
   `S -> C -> A -> J -> V1 -> E -> V2 -> O` and `J -> C`, where C is a consumer, opening E doesn't
   list A, which can then only circulate.
6. **A plant file that's cut short or out of date looks sound.** The sample's first 24 lines are
   accepted, and P-101A's draft then lacks V-104. A leak that's added to the file after the start isn't
   on the draft, which gives the file's name and only the time of printing.
7. **A valve described as `"passing badly"` is listed to close,** with no warning.
8. **A second Ctrl-T can switch another valve.** Switch V-111 in the search, open E-120, and press End
   and Ctrl-T twice. The first puts V-111 back, and the second closes V-120. The notice names it, but
   the summary still counts one switched valve, and now says `Nothing outside loses flow`.
9. **A pump with a return to its tank can be listed as having no way out,** if the tank is recorded as
   equipment. With `S -> T -> C`, `T -> P -> J -> V1 -> E -> V2 -> O` and `J -> V3 -> T`, opening E
   lists P, though its arrows still lead to consumer C. This errs on the safe side.

## 2027-01-09, a second review, at 5751483
The code hasn't changed since the review above, and its Ctrl-Q bug is still there.

### What I tried
All of it was through the built program, on a terminal, and mostly where that review didn't look.
- Paging through lists whose rows wrap, and about 5,000 random keys, clicks and resizes. Each screen was
  checked for a highlight, for valves hidden with no scroll bar, and against a fresh redraw. Where those
  differed, the ones that I looked at did so only in the scroll bar or the columns' widths.
- Searching by whole descriptions, and pasting tabs, control codes, dashes and full-width tags.
  Descriptions in Persian, Hebrew, Thai and Hindi. One with a right-to-left mark is refused.
- Ctrl-Z and `fg` with drafts kept, to a file and to a pipe. Signals, a hang-up, and keys just before or
  after the `y`. `NO_COLOR`, other `TERM`s, odd file names, and standard input or error closed.
- Nine more shapes of plant, with about 250,000 items or 500,000 pipes, such as one line of pipes, nested
  loops and 125,000 sources, and descriptions of 100 KB. Each loads or opens in under a second.

### Bug
**Page Down and Page Up jump over rows, including valves to close,** where some rows wrap and others don't.
- Input: at 80x24, on the plant that this makes, `h`, Enter, and Page Down twice.

      printf 'source S\nvalve M\nequipment H\npipe S -> M -> H\n'
      for i in $(seq 30); do
        d=; [ $i -gt 12 ] && d='"Branch isolation valve on the north rack"'
        printf '%s\n' "valve V-$i $d" "consumer C-$i" "pipe H -> V-$i -> C-$i"
      done

- Right: each page starts no later than the row after the last one that was in view, so V-14 is shown.
  Someone who pages through the list to check it against the drawings has to see every valve.
- Seen: one screen ends at V-13, and the next begins at V-19. V-14 to V-18 are valves to close, and
  paging on never shows them. The summary's count and the draft are right, and Down reaches every row.
- On the sample at 80x20: `p101a`, Enter, Down, Enter, End, and Page Up twice. One screen begins at
  ST-101A, and the next ends at D-102, so drain D-111 is never shown.

### More gaps for the owner to decide
Each was seen, and fits README.md or NOTES.md, but could hurt an operator. The worst is first.
1. **A draft can suggest opening a blowdown valve, to keep a flare fed.** With
   `S -> V1 -> P -> V2 -> O`, `P -> RV -> V3 -> FLARE` and `S2 -> DRUM -> BD -> FLARE`, where RV is one-way,
   FLARE is an outlet and BD is closed, P's draft says that FLARE `could be fed by opening BD`. README.md
   warns that an offer goes by connections alone, but neither the screen nor the draft does.
2. **Recording that a job's own valve is closed takes its losses off the draft.** On the sample, `e120`,
   Enter, Ctrl-T closes V-120. The draft then has `None.` under both kinds of loss, and doesn't mention
   that the reactor has no feed, that pump B has no way out, or the bypass.
3. **Equipment on standby isn't listed when its only supply is isolated.** With
   `S -> V1 -> P -> V2 -> V4 -> DELUGE`, where V4 is closed, opening P says `Nothing outside loses flow`,
   though opening V4 would no longer give any water.
4. **Typing an item's whole description can open its twin.** With P1 `"Boiler feed pump A"` and then P2
   `"Boiler feed pump B"`, `Boiler feed pump B` and Enter open P1. Likewise `feed pump 2` puts pump 12
   first, and on the sample, `pump a discharge` opens J-2 and not V-102. The title does name what's open.
5. **A pipe that's written twice can hide a dead-headed pump.** With `S <-> P -> V1 -> E -> V2 -> O` and
   `P -> D`, opening E lists P as having no way out. Write the drain's line as `S <-> P -> D`, and the file
   is still accepted, but P isn't listed.
6. **An outlet can hide a lost supply, as a consumer can.** README.md says that an outlet can flow back,
   which invites `<->`. With `S -> V1 -> P -> V2 -> R <-> O` and `S2 -> O`, opening P lists R as still fed
   but with no way out, though it has lost its feed.
