# Notes

## Rules that must always hold
1. Every recorded pipe path into the enclosed section crosses a valve on my list. That includes
   bypasses, valves that are normally closed, and paths against the flow.
2. A leaking valve, a one-way valve or the valve that I'm working on is never part of my boundary.
   A one-way valve that's closed is no exception, and a path through it is still a path.
3. If there's no boundary, I'm shown a real open path, and no draft is printed. If there is one, I'm
   never told that there isn't.
4. I'm told of every drain inside the boundary, and never sent to one that's outside it.
5. I'm told of everything that would lose its supply when those valves close, starting from today's
   positions.
6. The draft says what the screen says, with every leak that I've marked taken into account.
   Every draft lists every switched valve. That goes for a kept draft too, whenever it was kept.
7. No statement in the plant file is ever skipped.
   If one can't be understood, the file is refused.
8. Typing characters on an item's screen never changes a mark or a position, prints a draft or ends
   the program. Only my `y` to the question after Ctrl-P prints.
9. Every valve to close whose description has "leak" in it is warned of, on the screen and on the
   draft. The warning never changes which valves, drains and losses are listed.
10. Switching a valve never changes the valves to close, the drains, the leaks or an open path.
    Positions and leak marks never change each other.
11. Opening just the valves that a note offers does keep that item supplied. None is on the boundary,
    inside it, one-way, or switched to closed.
12. No item's draft is printed twice in one run.
13. With nothing kept, printing gives the open item's draft alone, with no form feed.
14. No page offers a valve that another page of the same printing lists to close, without saying so. A
    draft that's printed alone says nothing of other jobs.
15. Paging from one end of a list to the other shows me every row.

## Other rules
- Opening a valve's row marks it as leaking. A mark lasts until the program ends, and isn't written to
  the plant file.
- A valve is *switched* while it's out of its recorded position. One that's switched twice is as it
  was recorded, so if it's normally closed, it can be offered again.
- After Ctrl-T the same row is selected. If that has gone, it's the valve's first row, or else the
  top row. In the search, what Ctrl-T said stays until the search changes or an item is opened.
- Both kinds of loss are worked out as if the plant file recorded today's positions. A boundary valve
  that's closed today is still a valve to close.
- An item that would lose its supply is offered the fewest valves that would keep it fed, if that's
  four or fewer, in the order of flow. Of equally few, any one set will do. Only isolating valves that
  are normally closed, and still closed, are offered, whether or not they leak.
- Each item's offer is worked out by itself, and is only about its supply. It doesn't remove the
  loss, or promise a way out. Nothing is offered for an item that's listed as having no way out.
- Where there's a boundary, the `COULD OPEN` rows and then the `TODAY` rows follow the losses, each in
  the plant file's order. The draft leaves out either heading if it has no valves.
- An outlet is live, since a header or a sewer can flow back. So there's no boundary if an item is
  joined to a source or an outlet with no sound valve between them.
- Both kinds of lost flow are listed: what is cut off from every source, and what is still fed but is
  left with no way out.
- Ctrl-K on an item's screen keeps its draft, if it has a boundary, or takes back one that's kept. It
  says which, and leaves the rows and the selection alone. It does neither in the search or at the
  question about printing. A draft that's kept again goes last. Nothing is saved for the next run.
- A kept draft is worked out when it's printed, from the marks and positions as they are then.
- A kept item that has lost its boundary still counts in every summary's `2 drafts kept`, but not in the
  question's count. It can be taken back, and it prints in its old place if the mark is taken off.
- Printing gives the kept drafts in the order that they were kept, and then the open item's, unless it's
  among them. It needs an open item that has a boundary. Declining leaves the kept drafts kept.
- The drafts go to standard output, as the program ends. Each is a whole page, they all have the same
  time, and there's one form feed between each two.
- A page's `Don't open` lines go by the order of the other pages, and then of their valves to close.
- A line is refused if a quote leaves it unclear where the description ends, even where that's
  harmless, as in `"Pump "A" suction"`.
- Losses go by connections alone, with no pumps or rates.
- Circulating in a closed loop isn't a way out. If the loop leads to no outlet, consumer or source,
  and one of its branches is isolated, the pump and the other branches are all listed.
- A consumer passes flow on where an arrow leads out of it, which includes `<->`.
- A source or an outlet never has a boundary of its own. To work on a tank, record it as equipment,
  with a source that fills it.
- Every valve at the section's edge is listed, even if nothing live is recorded beyond it.
- A sound valve with the section on both sides is listed as inside, and not as one to close.
- Of several open paths, a shortest one is shown.
- A valve that's closed today supplies nothing, even if it leaks.
- Equipment, consumers and outlets are listed as losing flow. Valves, drains and junctions aren't.
- An item has "no way out" if it fed a boundary valve and its arrows would no longer lead to an
  outlet, a consumer or back to a source, or if it would be left in a new dead end. So has one that
  flow could no longer pass through, since the two-way pipe that feeds it isn't also its way out.
- Tags that differ only in case are the same tag. The search also ignores accents, spaces and
  `-_./` in them, but a tag that's typed exactly always comes first.
- Text that's pasted on an item's screen is searched for whole, even if it begins with a space or a
  `/`. Its line breaks aren't taken for Enter.
- On an item's screen, Page Down selects the last row in view and takes it to the top, and Page Up selects
  the first and takes it to the bottom. With one row in view, or none, they move by a row. A row that's
  taller than the list is shown only in part, as it is with the arrows.
- There's room for the selected row if its first line is in view, with the whole of its tag. The
  summary, the route, a notice and the help line all get their room first. With no room, Ctrl-T
  does nothing. That goes for the search too, though it doesn't say that it's too small.
- While the terminal is too small, the arrows and the mouse leave the selection where it is, unless
  they led to the row that doesn't fit. Esc, typing, Ctrl-K, Ctrl-P and Ctrl-Q still work. After a
  terminal that was very narrow, or had one row, the list may be scrolled differently around the same
  selection.
- A leak that's recorded in the plant file can't be unmarked on the screen.
- The plant file is read once, at the start. A draft's time is when it was printed, in UTC.
- The exit code is 0 after a quit, with or without a draft, and 130 after Ctrl-C. It's 1 if the plant
  file, the terminal or the output can't be used, and 2 for a wrong command line.
