# Notes

## Open questions
SPEC.md is a short brief. These are the readings that the program follows.

- **What does it mean to "open" a valve that leaks?** It's taken as opening its row on the screen,
  which marks it as leaking. The plant file can record a leak too. A mark lasts until the program
  ends, and isn't written to the file.
- **When does no boundary exist?** When the equipment is joined to a source *or an outlet* with no
  sound valve between them. An outlet counts because a header or a sewer can flow back.
- **Is "lose flow" wider than "lose its supply"?** The brief says both, so both are listed: what is
  cut off from every source, and what is still fed but is left with no way out.
- **Where does a draft print?** To standard output, as the program ends, so that it can be sent to a
  file or a printer.
- **Should a harmless quote be refused?** A line is refused if a quote leaves it unclear where the
  description ends, as in `"2" leaking "Suction"`. That also refuses some harmless ones, such as
  `"Pump "A" suction"`.
- **Should the list of losses know about pumps and rates?** It goes by connections alone, so it can
  miss an item whose flow would really stop. The alternative is to record pumps and small take-offs
  in the plant file. These count as still flowing:
  - A pump whose only way out is a small take-off, as P-101A's is when E-120 is isolated.
  - An item on two-way pipes between two sources, as in `S1 <-> P1 <-> J <-> P2 <-> S2`.
  - Two items side by side on two-way pipes, in a loop off a header that has lost its pump.
- **Is circulating a way out?** Not in a closed loop that leads to no outlet, consumer or source. If
  one of its branches is isolated, the pump and the other branches are all listed. The alternative is
  to list nothing while a loop stays open, which would also pass a pump that has only its recycle.
- **Can a consumer pass flow on?** It does, if a pipe's arrow leads out of it. So with `J <-> BURNER`,
  a burner's second fuel counts as a supply for whatever else is on J. The alternative is to refuse
  such a pipe, which would also refuse consumers that are recorded one after another on a main.

## Rules that must always hold
1. Every recorded pipe path into the enclosed section crosses a valve on my list. That includes
   bypasses, valves that are normally closed, and paths against the flow.
2. A leaking valve, a one-way valve or the valve that I'm working on is never part of my boundary.
3. If there's no boundary, I'm shown a real open path, and no draft is printed. If there is one, I'm
   never told that there isn't.
4. I'm told of every drain inside the boundary, and never sent to one that's outside it.
5. I'm told of everything that would lose its supply when those valves close.
6. The draft says what the screen says, with every leak that I've marked taken into account.
7. No statement in the plant file is ever skipped.
   If one can't be understood, the file is refused.
8. Typing characters on an item's screen never changes a mark, prints a draft or ends the program.
   Only my `y` to the question after Ctrl-P prints.
9. Every valve to close whose description has "leak" in it is warned of, on the screen and on the
   draft. The warning never changes which valves, drains and losses are listed.

## Other rules
- A source or an outlet never has a boundary of its own. To work on a tank, record it as equipment,
  with a source that fills it.
- Every valve at the section's edge is listed, even if nothing live is recorded beyond it.
- A sound valve with the section on both sides is listed as inside, and not as one to close.
- Of several open paths, a shortest one is shown.
- A valve that's normally closed supplies nothing, even if it leaks.
- Equipment, consumers and outlets are listed as losing flow. Valves, drains and junctions aren't.
- An item has "no way out" if it fed a boundary valve and its arrows would no longer lead to an
  outlet, a consumer or back to a source, or if it would be left in a new dead end. So has one that
  flow could no longer pass through, since the two-way pipe that feeds it isn't also its way out.
- Tags that differ only in case are the same tag. The search also ignores accents, spaces and
  `-_./` in them, but a tag that's typed exactly always comes first.
- Text that's pasted on an item's screen is searched for whole, even if it begins with a space or a
  `/`. Its line breaks aren't taken for Enter.
- There's room for the selected row if its first line is in view, with the whole of its tag. The
  summary, the route, a notice and the help line all get their room first.
- While the terminal is too small, the arrows and the mouse leave the selection where it is, unless
  they led to the row that doesn't fit. Esc, typing, Ctrl-P and Ctrl-Q still work. After a terminal
  that was very narrow, or had one row, the list may be scrolled differently around the same selection.
- A leak that's recorded in the plant file can't be unmarked on the screen.
- The plant file is read once, at the start. A draft's time is when it was printed, in UTC.
- The exit code is 0 after a quit, with or without a draft, and 130 after Ctrl-C. It's 1 if the plant
  file, the terminal or the output can't be used, and 2 for a wrong command line.
