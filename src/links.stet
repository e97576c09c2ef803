// Some programs rename a file by linking it and then removing the old name. Linux doesn't say what
// a link was made from, and that name is usually gone before any look.
import ./layout { Id }
import ./survey { Measure, Node, Record, Survey }

// The removal is looked for among this many records after the link.
const records_to_search = 1000

// Returns the survey's nodes, with what was seen of each such link passed on to its likely source.
pub fn with_sources(survey: Survey) -> List<Node> {
  var nodes = copy survey.nodes
  for index, record in survey.records {
    :created(id, _) = record.event else continue
    link = survey.nodes[id]
    if not link.is_hard_link() or link.has_other_names() { continue }
    later = survey.records[index + 1..].first_items(records_to_search)
    source_id =
      likely_source(nodes, link, later, until_ignored_removal(survey, index + 1)) else continue

    edit source = nodes[source_id]
    is_guess = source.sighting is none
    if is_guess { source.sighting = link.sighting }
    if link.first_size() is some(size) and source.measures.last()?.writes != source.writes {
      source.measures.push(Measure { writes: source.writes, size })
    }

    nodes[id].has_guessed_source = is_guess
  }

  nodes
}

// Counts the records from that one on, until an ignored file is removed.
fn until_ignored_removal(survey: Survey, first: Size) -> Size {
  removals = survey.ignored_removals
  (removals.get(removals.partition_point(count => count < first)) else survey.records.size) - first
}

// Prefers a file that was seen to be the same one, and otherwise takes the first that was never
// seen. Past `reach` records, an ignored file is the better guess.
fn likely_source(nodes: [Node], link: Node, later: [Record], reach: Size) -> Id? {
  first_removed(nodes, link, later, node => node.sighting?.identity == link.sighting?.identity)
    else first_removed(nodes, link, later.first_items(reach), node => node.sighting is none)
}

// Returns the first file that the records remove, of those older than the link that pass the test.
fn first_removed(nodes: [Node], link: Node, records: [Record], test: fn(Node) -> Bool) -> Id? {
  for record in records {
    :removed(id) = record.event else continue
    node = nodes[id]
    if node.kind() is :file and node.first_record < link.first_record and test(node) { return id }
  }

  none
}
