# Notes

## Rules that must always hold
1. Every recorded pipe path into the enclosed section crosses a valve on my list. That includes
   bypasses, valves that are normally closed, paths against the flow, and paths through a one-way valve
   that's closed.
2. A leaking valve, a one-way valve or the valve that I'm working on is never part of my boundary.
3. If there's no boundary, I'm shown a real open path, and no draft is printed. If there is one, I'm
   never told that there isn't.
4. I'm told of every drain inside the boundary, and never sent to one that's outside it.
5. I'm told of everything that would lose its supply when those valves close, starting from today's
   positions.
6. Every draft says what its item's screen says, whenever it was kept. It takes every leak that I've
   marked into account, and lists every switched valve.
7. No statement in the plant file is ever skipped. If one can't be understood, the file is refused.
8. Typing characters on an item's screen never changes a mark or a position, prints a draft or ends
   the program. Only my `y` to the question after Ctrl-P prints.
9. Every valve to close whose description has "leak" in it is warned of, on the screen and on the
   draft. The warning never changes which valves, drains and losses are listed.
10. Switching a valve never changes the valves to close, the drains, the leaks or an open path.
    Positions and leak marks never change each other.
11. Opening just the valves that a note offers does keep that item supplied. None is on the boundary,
    inside it, one-way, or switched to closed.
12. No item's draft is printed twice in one run. With nothing kept, just the open item's is printed. A
    draft that's printed alone has no form feed, and says nothing of other jobs.
13. No page offers a valve that another page printed with it lists to close, without saying so.
14. Paging from one end of a list to the other shows me every row.

## Other rules
### The boundary
- A source or an outlet never has a boundary of its own. To work on a tank, record it as equipment,
  with a source that fills it.
- Every valve at the section's edge is listed to close, even if nothing live is recorded beyond it. A
  sound valve with the section on both sides is listed as inside instead.
- A leak that's recorded in the plant file can't be unmarked on the screen.

### Losses and offers
- An item has "no way out" if it's still fed, and one of three things is true. It fed a boundary valve,
  and its arrows would no longer lead to an outlet, a consumer or a source. Or it would be left in a new
  dead end. Or flow could no longer pass through it, since the two-way pipe that feeds it isn't also its
  way out.
- A valve that's closed today supplies nothing even if it leaks, and a leak doesn't stop it from being
  offered. One that's switched twice is as it was recorded, so it can be offered again.
- Each item's offer is worked out by itself, and doesn't promise a way out. Of equally few valves, any
  one set will do.
- The `COULD OPEN` rows and then the `TODAY` rows follow the losses, each in the plant file's order. The
  draft leaves out either heading if it has no valves.

### Keeping and printing
- Ctrl-K says whether it kept the draft or took it back. Declining to print leaves the kept drafts kept.
- A kept item that has lost its boundary still counts in every summary's `2 drafts kept`, but not in the
  question's count. It can be taken back, and it prints in its old place if the mark is taken off.
- Every page has the same time, which is the time of printing, in UTC.
- A page's `Don't open` lines go by the order of the other pages, and then of their valves to close.

### The screen
- Tags that differ only in case are the same tag. The search also ignores accents, spaces and
  `-_./` in them, but a tag that's typed exactly always comes first.
- Text that's pasted on an item's screen is searched for whole, even if it begins with a space or a
  `/`. Its line breaks aren't taken for Enter.
- After a valve is marked, unmarked or switched, the same row is selected. If that has gone, it's the
  valve's first row, or else the top row.
- In the search, what Ctrl-T said stays until the search changes or an item is opened.
- On an item's screen, Page Down selects the last row in view and takes it to the top, and Page Up selects
  the first and takes it to the bottom. With one row in view, or none, they move by a row.
- There's room for the selected row if its first line is in view, with the whole of its tag. The
  summary, the route, a notice and the help line all get their room first. The search never says that
  it's too small.
- While the terminal is too small, the arrows and the mouse leave the selection where it is, unless
  they led to the row that doesn't fit. Esc, typing, Ctrl-K, Ctrl-P and Ctrl-Q still work. After a
  terminal that was very narrow, or had one row, the list may be scrolled differently around the same
  selection.

### Exit codes
- The exit code is 0 after a quit, with or without a draft, and 130 after Ctrl-C. It's 1 if the plant
  file, the terminal or the output can't be used, and 2 for a wrong command line.
