import random
import ./isolation { Job }
import ./paper { expect_printed_together }
import ./plant { Id }
import ./samples { draft_alone, feed_unit, random_valid_plant, random_valves, report_for }

test "a draft has everything for a job with a marked leak" {
  now = Moment.from_ms(1_799_488_923_456)
  expect text(feed_unit(), report_for("P-101A", ["V-101"]), "feed-unit.plant", now) == """
    DRAFT ISOLATION LIST - FOR REVIEW

    To isolate:  P-101A (Feed pump A)
    Plant file:  feed-unit.plant
    Printed:     2027-01-09 10:02 UTC

    This list knows only the pipes in the plant file. Check it against the plant
    drawings before any valve is moved. It isn't a permit to work.

    Valves to close (5)
      [ ]  V-103  Pump A warm-up bypass  normally closed; between J-4 and J-2
      [ ]  V-104  Sample take-off        between J-2 and AN-104
      [ ]  V-100  Tank outlet            between TK-100 and J-1
      [ ]  V-111  Pump B suction         between J-1 and ST-101B
      [ ]  V-102  Pump A discharge       between J-3 and J-4

    Leaking valves inside the boundary (1)
           V-101  Pump A suction  marked as leaking

    Drains inside the boundary (2)
      [ ]  D-101  Pump A casing drain     on P-101A
      [ ]  D-102  Pump A discharge drain  on J-3

    Also inside the boundary (2)
           ST-101A   Pump A strainer
           NRV-101A  Pump A check valve  one-way; can trap pressure

    Would lose its supply (6)
           AN-104   Sample analyzer
           ST-101B  Pump B strainer
           P-101B   Feed pump B
           E-120    Feed cooler
           R-130    Reactor
           PH-1     Product header

    Would still be fed, but with no way out
      None.

    Checked against drawing: ______________  By: ______________  Date: __________

    """
}

test "a draft names a recorded leak, and what's dead-headed" {
  expect draft_alone("P-101B").contains("V-112  Pump B discharge  recorded as leaking")
  expect draft_alone("E-120").contains("no way out (2)\n       ST-101B")
}

test "a draft begins with every switched valve, in the plant file's order" {
  lists = """
    It isn't a permit to work.

    Positions to confirm first (3)
      [ ]  V-101  Pump A suction         closed today
      [ ]  V-103  Pump A warm-up bypass  normally closed; open today
      [ ]  V-122  Cooler bypass          normally closed; open today

    Valves to close (4)
      [ ]  V-101  Pump A suction         closed today; between J-1 and ST-101A
      [ ]  V-103  Pump A warm-up bypass  normally closed; open today; between J-4 and J-2
    """
  expect draft_alone("P-101A", switched: ["V-122", "V-101", "V-103"]).contains(lists)
}

test "a draft warns of a section that can't be drained" {
  expect draft_alone("AN-104").contains(no_drain_warning)
}

test "there's no draft without a boundary" {
  report = each(report_for("R-130"), report_for("P-101A", ["V-101", "V-100"]))
  batch = Batch([Frozen.of(report)])
  expect pages(feed_unit(), batch, "", Moment.epoch()) == ""
  expect batch.left_out == [report.job.target]
}

test "a file's name can't add lines to a draft, or send codes to the terminal" {
  name = "a\x1b[8m\nValves to close\n  None."
  expect text(feed_unit(), report_for("P-101A"), name, Moment.epoch())
    .contains("Plant file:  a\u{fffd}[8m\u{fffd}Valves to close\u{fffd}  None.\n")
}

test "a form feed in a file's name doesn't start a page" {
  reports = ["P-101A", "E-120"].map(tag => Frozen.of(report_for(tag)))
  expect pages(feed_unit(), Batch(reports), "a\x0cb", Moment.epoch()).count("\x0c") == 1
}

test "no page offers a valve that another closes without saying so, on any plant" (seed: u64) {
  set_time_limit(120s)
  var rng = random.new(seed)
  plant = if rng.below(3) == 0 { feed_unit() } else { random_valid_plant(edit rng) }
  marked_leaks = if rng.below(3) == 0 { random_valves(edit rng, plant) } else { Set<Id>() }
  switched = if rng.below(3) == 0 { random_valves(edit rng, plant) } else { Set<Id>() }
  var targets = plant.ids()
  rng.shuffle(edit targets)
  reports = targets.map(target => Frozen.of(Report(plant, Job { target, marked_leaks }, switched)))
  for count in [1, 2, 3, reports.size] {
    wanted = reports.first_items(count)
    enclosed = wanted.filter(report => report.outcome is :enclosed(_))
    alone = enclosed.map(report => text(plant, report, "", Moment.epoch()))
    expect_printed_together(pages(plant, Batch(wanted), "", Moment.epoch()), alone)
  }
}
