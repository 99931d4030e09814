// Where each node is. Only this module can make a Site, and package.stet lets only the planner ask
// for them, so the country on an envelope is the one that the plan file gives its node.
import ./policy { Country }

pub type NodeId = Size  // A position in the plan file's list of nodes.

pub type Site { pub readonly id: NodeId, pub readonly name: Text, pub readonly country: Country }

pub spec fn are_sites_of(sites: [Site], nodes: Map<Text, Country>) -> Bool {
  sites.size == nodes.size
    and every id, site in sites { site.id == id and nodes.get(site.name) == site.country }
}

pub fn of(nodes: Map<Text, Country>) -> List<Site> {
  claim are_sites_of(result, nodes)

  entries = nodes.entry_list()
  List.filled_by(entries.size, id => Site { id, name: entries[id].key, country: entries[id].value })
}
