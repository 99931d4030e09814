// Finds the cheapest way to send a parcel to each node, over the links as one node sees them.
import ./plans { Parcel, Plan }
import ./sites { NodeId }
import ./views { View }

// Estimated traffic. These are floats because a step that's read twice is costed twice, which can
// double the estimate at every level of a plan.
pub data Cost { failing_links: F64 = 0.0, border_cells: F64 = 0.0, cells: F64 = 0.0 }

pub fn Cost.plus(self, other: Cost) -> Cost {
  Cost {
    failing_links: @failing_links + other.failing_links,
    border_cells: @border_cells + other.border_cells,
    cells: @cells + other.cells,
  }
}

// Costs compare field by field, in order. So a failing link is avoided at any price, but it's still
// tried if there's no other way.
pub Cost is Ordered

pub type Source = held | made | sent(from: NodeId)

// The cheapest way for one node to come by a parcel.
pub data Route { cost: Cost, source: Source }

// Whether the only nodes that make the parcel are ones that did in the earlier routes.
pub spec fn has_no_new_maker(routes: [Route?], earlier: [Route?]) -> Bool {
  routes.size == earlier.size and every node, route in routes {
    if route is some(found) and found.source is :made {
      earlier[node] is some(before) and before.source is :made
    }
  }
}

// A link is failing if it keeps losing messages, in either direction.
table Link        | crosses_border: Bool | is_failing: Bool {
  at_home         | false                | false
  abroad          | true                 | false
  failing_at_home | false                | true
  failing_abroad  | true                 | true
}

fn Link.cost(self, parcel: Parcel) -> Cost {
  cells = F64(parcel.estimated_cells + 1)  // An empty parcel still takes a message.
  Cost {
    failing_links: if @is_failing { 1.0 } else { 0.0 },
    border_cells: if @crosses_border { cells } else { 0.0 },
    cells,
  }
}

pub type Links {
  live: List<NodeId>,
  country_of: List<Size>,       // Numbers each node's country.
  live_in: List<List<NodeId>>,  // By those numbers.
  between: List<List<Link>>,    // By the nodes at its two ends.
}

pub fn Links.new(plan: Plan, view: View) -> Links {
  countries = plan.node_ids().group_by(node => plan.sites[node].country).values()
  var country_of = List<Size>.filled(plan.sites.size, 0)
  for country, nodes in countries {
    for node in nodes { country_of[node] = country }
  }

  Links {
    live: plan.node_ids().filter(node => view.is_live(node)),
    country_of,
    live_in: countries.map(nodes => nodes.filter(node => view.is_live(node))),
    between: all_links(country_of, view),
  }
}

fn all_links(country_of: [Size], view: View) -> List<List<Link>> {
  var links = country_of.map(home => {
    country_of.map(country => if country == home { Link.at_home } else { Link.abroad })
  })

  for receiver, heard in view.statuses {
    status = heard else continue
    for sender in status.doubts {
      is_abroad = links[sender][receiver].crosses_border
      links[sender][receiver] = if is_abroad { :failing_abroad } else { :failing_at_home }
      links[receiver][sender] = links[sender][receiver]
    }
  }

  links
}

pub fn Links.sending_cost(self, parcel: Parcel, from: NodeId, to: NodeId) -> Cost {
  @between[from][to].cost(parcel)
}

// Starts from the routes of the live nodes that have the parcel or can make it. The nodes take
// turns to offer it to the others, until none gives a cheaper route, and the earlier offer wins a
// tie. So a parcel may go around a failing link, through nodes that may keep it.
//
// Routes only get cheaper, so an offer is no use to a group of nodes unless it's below the dearest
// route that they've been seen to have. That leaves most links untried.
pub fn Links.spread(self, parcel: Parcel, may_keep: [Bool], edit routes: [Route?]) {
  claim has_no_new_maker(routes, old routes)

  var prices = [Cost {}; 4]
  for link in Link.all { prices[Int(link)] = link.cost(parcel) }

  var dearest: Cost? = none, dearest_in = List<Cost?>.filled(@live_in.size, none)
  var is_due = copy may_keep  // Whether each node has yet to offer its present route.
  var is_settled = false
  while not is_settled {
    is_settled = true
    for from in @live {
      if not is_due[from] { continue }
      so_far = routes[from]?.cost else continue
      is_due[from] = false
      least = so_far.plus(prices[Int(Link.at_home)])
      if not may_improve(least, dearest) { continue }

      home = @country_of[from]
      goes_abroad = may_improve(so_far.plus(prices[Int(Link.abroad)]), dearest)
      if not (goes_abroad or may_improve(least, dearest_in[home])) { continue }

      links = @between[from][..]
      takers = if goes_abroad { @live[..] } else { @live_in[home][..] }
      var highest = Cost {}
      for to in takers {
        if not may_keep[to] { continue }
        var cost = so_far.plus(prices[Int(links[to])])
        if routes[to] is some(known) and known.cost <= cost {
          cost = known.cost
        } else {
          routes[to] = Route { cost, source: :sent(from) }
          is_due[to] = true
          if to < from { is_settled = false }
        }

        if highest < cost { highest = cost }
      }

      if goes_abroad { dearest = highest } else { dearest_in[home] = highest }
    }
  }
}

fn may_improve(offer: Cost, dearest: Cost?) -> Bool { dearest is not some(cost) or offer < cost }
