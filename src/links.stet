// Linux reports a hard link as it does a new file, and doesn't say what it was made from. This
// works that out from a whole survey, and says where it had to guess.
import ./layout { Id }
import ./survey { Identity, Measure, Node, Record, Survey }

// The removal of a link's source is looked for among this many records after the link.
const records_to_search = 1000

// Returns the survey's nodes, with what's been worked out about links.
pub fn worked_out(survey: Survey) -> List<Node> {
  var nodes = copy survey.nodes
  trace_sources(edit nodes, survey)
  doubt_unseen_names(edit nodes)
  order_found_files(edit nodes, survey.records)
  nodes
}

// Some programs rename a file by linking it and then removing the old name, which is usually gone
// before any look. So what was seen of the link is passed on to its likely source.
fn trace_sources(edit nodes: List<Node>, survey: Survey) {
  for index, record in survey.records {
    :created(id, _) = record.event else continue
    link = survey.nodes[id]
    if link.has_other_names() or (link.was_opened and not link.is_hard_link()) { continue }
    if link.size_before_writes() is none { continue }
    later = survey.records[index + 1..].first_items(records_to_search)
    source_id =
      likely_source(nodes, link, later, until_ignored_removal(survey, index + 1)) else continue

    // An empty name that was never opened may as well be a new lock file.
    if not link.is_hard_link() {
      nodes[id].may_be_link = true
      continue
    }

    if nodes[source_id].sighting is none { nodes[id].guessed_source = source_id }
    edit source = nodes[source_id]
    if source.measures.last()?.writes != source.writes {
      is_guess = not source.is_sure_source(link, record.round)
      source.measures.push(Measure { ..link.measures[0], writes: source.writes, is_guess })
    }
  }
}

// Counts the records from that one on, until an ignored file is removed.
fn until_ignored_removal(survey: Survey, first: Size) -> Size {
  removals = survey.ignored_removals
  (removals.get(removals.partition_point(count => count < first)) else survey.records.size) - first
}

// Prefers a file that was seen to be the same one, and otherwise takes the first that was never
// seen and isn't another link's source. Past `reach` records, an ignored file is the better guess.
fn likely_source(nodes: [Node], link: Node, later: [Record], reach: Size) -> Id? {
  first_removed(nodes, link, later, node => node.sighting?.identity == link.sighting?.identity)
    else first_removed(nodes, link, later.first_items(reach), node => {
      // One that was opened has bytes only if it was written.
      could_fit = not node.was_opened or (node.writes > 0) == link.is_hard_link()
      node.sighting is none and node.measures.is_empty() and could_fit
    })
}

// Returns the first file that the records remove, of those older than the link that pass the test.
fn first_removed(nodes: [Node], link: Node, records: [Record], test: fn(Node) -> Bool) -> Id? {
  for record in records {
    :removed(id) = record.event else continue
    node = nodes[id]
    if node.kind() is :file and node.first_record < link.first_record and test(node) { return id }
  }

  none
}

// What passes for a new file may be a link from a name that it has, and that no look ever saw.
fn doubt_unseen_names(edit nodes: List<Node>) {
  var names_seen = Map<Identity, Int>()
  for node in nodes {
    if node.has_other_names() and node.sighting is some(seen) { names_seen[seen.identity] = 0 }
  }

  for node in nodes {
    if node.sighting is some(seen) and edit names_seen.get(seen.identity) is some(count) {
      count += 1
    }
  }

  for edit node in nodes {
    if node.has_other_names() and node.sighting is some(seen) {
      node.may_be_link = names_seen[seen.identity] < seen.links
    }
  }
}

// A file that's found in a folder may have got there at any time before it was watched. If it's the
// same as one that was made and written meanwhile, it's taken to have come after that.
fn order_found_files(edit nodes: List<Node>, records: [Record]) {
  found =
    Set.of(nodes.filter_map(node => if node.is_found { node.sighting?.identity } else { none }))
  var makings = Map<Identity, List<Size>>(), first_uses = Map<Id, Size>()
  for index, record in records {
    id = record.event.subject()
    node = nodes[id]
    identity = node.sighting?.identity else continue
    if node.kind() is not :file or not found.has(identity) { continue }
    if node.is_found {
      _ = first_uses.get_or_insert(id, index)
    } else if not node.is_hard_link()
        and record.event is :created(_, _) | :written(_) | :closed(_) {
      makings.get_or_insert(identity, []).push(index)
    }
  }

  for id, edit node in nodes {
    if not node.is_found or node.kind() is not :file { continue }
    indexes = makings.get(node.sighting?.identity else continue) else continue

    // It was there by its first look, and by its own first event.
    first_use = first_uses.get(id) else records.size
    in_time =
      indexes.partition_point(at => at < first_use and records[at].round <= node.sighting_round)
    if indexes[..in_time].last() is some(at) and at >= node.first_record { node.made_after = at }
  }
}
