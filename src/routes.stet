// Finds the cheapest way to send a parcel to each node, over the links as one node sees them.
import ./plans { Parcel, Plan }
import ./sites { NodeId }
import ./views { View }

// Estimated traffic. These are floats because a step that's read twice is costed twice, which can
// double the estimate at every level of a plan.
pub data Cost { failing_links: F64 = 0.0, border_cells: F64 = 0.0, cells: F64 = 0.0 }

pub fn Cost.plus(self, other: Cost) -> Cost {
  Cost {
    failing_links: @failing_links + other.failing_links,
    border_cells: @border_cells + other.border_cells,
    cells: @cells + other.cells,
  }
}

// Costs compare field by field, in order. So a failing link is avoided at any price, but it's still
// tried if there's no other way.
pub Cost is Ordered

pub type Source = held | made | sent(from: NodeId)

// The cheapest way for one node to come by a parcel.
pub data Route { cost: Cost, source: Source }

// Whether the only nodes that make the parcel are ones that did in the earlier routes.
pub spec fn has_no_new_maker(routes: [Route?], earlier: [Route?]) -> Bool {
  routes.size == earlier.size and every node, route in routes {
    if route is some(found) and found.source is :made {
      earlier[node] is some(before) and before.source is :made
    }
  }
}

// A link is failing if it keeps losing messages, in either direction.
table Link        | crosses_border: Bool | is_failing: Bool {
  at_home         | false                | false
  abroad          | true                 | false
  failing_at_home | false                | true
  failing_abroad  | true                 | true
}

fn Link.cost(self, parcel: Parcel) -> Cost {
  cells = F64(parcel.estimated_cells + 1)  // An empty parcel still takes a message.
  Cost {
    failing_links: if @is_failing { 1.0 } else { 0.0 },
    border_cells: if @crosses_border { cells } else { 0.0 },
    cells,
  }
}

pub type Links {
  live: List<NodeId>,
  country_of: List<Size>,       // Numbers each node's country.
  live_in: List<List<NodeId>>,  // By those numbers.
  between: List<List<Link>>,    // By the nodes at its two ends.
}

pub fn Links.new(plan: Plan, view: View) -> Links {
  countries = plan.node_ids().group_by(node => plan.sites[node].country).values()
  var country_of = List<Size>.filled(plan.sites.size, 0)
  for country, nodes in countries {
    for node in nodes { country_of[node] = country }
  }

  Links {
    live: plan.node_ids().filter(node => view.is_live(node)),
    country_of,
    live_in: countries.map(nodes => nodes.filter(node => view.is_live(node))),
    between: all_links(country_of, view),
  }
}

fn all_links(country_of: [Size], view: View) -> List<List<Link>> {
  var links = country_of.map(home => {
    country_of.map(country => if country == home { Link.at_home } else { Link.abroad })
  })

  for receiver, heard in view.statuses {
    status = heard else continue
    for sender in status.doubts {
      is_abroad = links[sender][receiver].crosses_border
      links[sender][receiver] = if is_abroad { :failing_abroad } else { :failing_at_home }
      links[receiver][sender] = links[sender][receiver]
    }
  }

  links
}

pub fn Links.sending_cost(self, parcel: Parcel, from: NodeId, to: NodeId) -> Cost {
  @between[from][to].cost(parcel)
}

// Starts from the routes of the live nodes that have the parcel or can make it. The nodes take
// turns to offer it to the others, until none gives a cheaper route, and the earlier offer wins a
// tie. So a parcel may go around a failing link, through nodes that may keep it.
pub fn Links.spread(self, parcel: Parcel, may_keep: [Bool], edit routes: [Route?]) {
  claim has_no_new_maker(routes, old routes)

  prices = Prices.new(parcel)
  var turns = Turns { is_due: copy may_keep }
  var ceilings = Ceilings { by_country: List.filled(@live_in.size, none) }
  while turns.start_round() {
    for from in @live {
      if not turns.is_due[from] { continue }
      so_far = routes[from]?.cost else continue
      turns.is_due[from] = false

      group = ceilings.group_to_try(so_far, prices, @country_of[from]) else continue
      offer = Offer { from, so_far, prices, links: @between[from], may_keep }
      ceilings.set(group, offer.make_to(@members(group), edit routes, edit turns))
    }
  }
}

// What it costs to send one parcel over each kind of link.
type Prices { by_link: [Cost; 4] }

fn Prices.new(parcel: Parcel) -> Prices {
  var by_link = [Cost {}; 4]
  for link in Link.all { by_link[Int(link)] = link.cost(parcel) }
  Prices { by_link }
}

fn Prices.over(self, link: Link) -> Cost { @by_link[Int(link)] }

// In each round, the nodes that are due have their turns in the order of their ids.
type Turns {
  is_due: List<Bool>,  // Whether each node has yet to offer its present route.
  needs_round: Bool = true,
}

// Returns false if no more rounds are needed.
fn Turns.start_round(edit self) -> Bool { replace(edit @needs_round, false) }

// Gives a node another turn. If it comes after the node whose turn it is, this round will still
// reach it. Otherwise it takes another round.
fn Turns.renew(edit self, node: NodeId, current: NodeId) {
  @is_due[node] = true
  if node < current { @needs_round = true }
}

// The live nodes that an offer is made to.
type Group = everyone | country(Size)

fn Links.members(self, group: Group) -> [NodeId] {
  match group {
    :everyone => @live[..]
    :country(country) => @live_in[country][..]
  }
}

// The cost of each group's dearest route, as of the last offer to it, or none before the first.
// Routes only get cheaper, so a later offer is no use to the group unless it's below that. This
// leaves most links untried.
type Ceilings { overall: Cost? = none, by_country: List<Cost?> }

// Returns the widest group that might gain from a node in the country `home`, whose own route costs
// `so_far`. No link is cheaper than a working one at home, and no link to another country is
// cheaper than a working one abroad.
fn Ceilings.group_to_try(self, so_far: Cost, prices: Prices, home: Size) -> Group? {
  at_home = so_far.plus(prices.over(:at_home))
  if not is_under(at_home, @overall) { return none }
  if is_under(so_far.plus(prices.over(:abroad)), @overall) { return :everyone }
  if is_under(at_home, @by_country[home]) { :country(home) } else { none }
}

fn is_under(cost: Cost, ceiling: Cost?) -> Bool { ceiling is not some(dearest) or cost < dearest }

fn Ceilings.set(edit self, group: Group, dearest: Cost) {
  match group {
    :everyone => @overall = dearest
    :country(country) => @by_country[country] = dearest
  }
}

// One node's offer to send a parcel on.
type Offer {
  from: NodeId,
  so_far: Cost,  // What its own route costs.
  prices: read Prices,
  links: [Link],     // Its link to each node.
  may_keep: [Bool],  // Whether each node may take it.
}

// Each node takes the offer if it's cheaper than its own route. Returns the cost of the dearest
// route that they then have.
fn Offer.make_to(self, nodes: [NodeId], edit routes: [Route?], edit turns: Turns) -> Cost {
  claim has_no_new_maker(routes, old routes)

  var dearest = Cost {}
  for to in nodes {
    if not @may_keep[to] { continue }
    var cost = @so_far.plus(@prices.over(@links[to]))
    if routes[to] is some(known) and known.cost <= cost {
      cost = known.cost
    } else {
      routes[to] = Route { cost, source: :sent(@from) }
      turns.renew(to, current: @from)
    }

    if dearest < cost { dearest = cost }
  }

  dearest
}
