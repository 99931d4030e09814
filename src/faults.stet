// What goes wrong in a run, as the user writes it in a faults file.
import json { Json }
import ./messages { Tick }
import ./plan_file { bad_input }
import ./planning { node_named }
import ./sites { Site }

pub type Percent = Int where 0 <= it <= 100
pub type Delay = Int where 1 <= it <= 100  // A tick has no set length, so only the spread matters.

pub data Faults {
  seed: Int = 1,
  loss_percent: Percent = 0,
  repeat_percent: Percent = 0,
  max_delay: Delay = 1,  // Each message takes from 1 to this many ticks.
  outages: List<Outage> = [],
  cuts: List<Cut> = [],
}

pub Faults is Json

// The node is down from the tick `from`, and back at `until`, if ever.
pub data Outage { node: Text, from: Size = 0, until: Size? }
  where is_in_order(from, until), "until has to be after from"

// Every message between the two nodes is lost.
pub data Cut { between: [Text; 2], from: Size = 0, until: Size? }
  where is_in_order(from, until), "until has to be after from"

fn is_in_order(from: Tick, until: Size?) -> Bool { until is not some(end) or from < end }

fn is_during(now: Tick, from: Tick, until: Size?) -> Bool {
  from <= now and is_in_order(now, until)
}

pub fn parse(text: Str, sites: [Site]) -> Faults {
  faults = json.decode_strict<Faults>(text) catch e { fail bad_input("faults: {e}") }
  for outage in faults.outages { _ = node_named(sites, outage.node, "outages") }
  for cut in faults.cuts {
    for name in cut.between { _ = node_named(sites, name, "cuts") }
  }

  faults
}

pub fn Faults.is_down(self, site: Site, now: Tick) -> Bool {
  @outages.any(outage => outage.node == site.name and is_during(now, outage.from, outage.until))
}

pub fn Faults.is_cut(self, one: Site, other: Site, now: Tick) -> Bool {
  @cuts.any(cut => {
    cut.between.has(one.name)
      and cut.between.has(other.name)
      and is_during(now, cut.from, cut.until)
  })
}

// Returns the tick when the last outage or cut that has an end is over.
pub fn Faults.last_recovery(self) -> Tick {
  ends = @outages.filter_map(outage => outage.until) + @cuts.filter_map(cut => cut.until)
  ends.max() else 0
}
