// Puts the library's answers into words for staff.
import printf
import time { Date }
import ./archive { Archive, Loan }
import ./availability { Availability, Contact, availability }
import ./catalog { Catalog }
import ./custody { Obstacle }
import ./history { History }
import ./recall { recalls }
import ./register { Register }
import ./second_look { second_look }
import ./stance { Stance }
import ./stretches { Access }
import ./survey { surveys }

pub fn check_report(register: Register, day: Date) -> Text {
  found = second_look(register, day)
  waiting =
    found.not_yet_in_effect.map(line => "line {line.number}: {line.keyword}, dated {line.entry.on}")
  deaths =
    found.deaths_without_place.map(line => "line {line.number}: {line.person}, dated {line.on}")
  copies =
    found.ambiguous_loans.map(line => "line {line.number}: {line.label}, lent for {line.purpose}")
  page(
    [summary(register.history)]
      + section("Not yet in effect on {day}", waiting)
      + section("Deaths that reached no passage", deaths)
      + section("Copies out for a word with different meanings", copies)
  )
}

fn section(heading: Str, items: [Text]) -> List<Text> {
  if items.is_empty() { return [] }
  ["", "{heading}"] + indented(items)
}

fn summary(history: History) -> Text {
  recordings = history.catalog.recordings.size.with_noun("recording", "recordings")
  passages = history.catalog.passages.size.with_noun("passage", "passages")
  entries = history.entries.size.with_noun("entry", "entries")
  "The register is in order: {recordings}, {passages} and {entries}."
}

pub fn availability_report(archive: Archive, name: Str, purpose_or_use: Str) -> Text {
  found = availability(archive, name, purpose_or_use)
  catalog = archive.catalog
  recording = catalog.recording(name)

  var lines: List<Text> = ["{name} ({recording.title}) for {purpose_or_use} on {archive.day}"]
  lines += indented(meaning_lines(archive, catalog.communities_in(recording), purpose_or_use))
  lines += [""] + stretch_lines(found)
  if not found.closed_passages.is_empty() {
    lines += ["", "Why passages are closed"] + indented(reason_lines(catalog, found))
  }

  if not found.whom_to_ask().is_empty() {
    lines += ["", "Whom to ask"] + indented(contact_lines(catalog, found))
  }

  page(lines)
}

pub fn recall_report(archive: Archive) -> Text {
  due = recalls(archive)
  count = due.size.with_noun("copy", "copies")
  var lines: List<Text> = [
    "{count} to recall on {archive.day}, of {archive.loans.size.with_commas()} out",
  ]
  for recall in due {
    (loan, found) = (recall.loan, recall.availability)
    lines += [
      "",
      "Recall {recall.label} from {loan.borrower}",
      "  It holds {contents_text(loan)}, lent for {loan.purpose} on {loan.lent_on}",
    ]
    lines += indented(stretch_lines(found) + reason_lines(archive.catalog, found))
    lines += contact_lines(archive.catalog, found).map(contact => "  Ask {contact}")
  }

  page(lines)
}

pub fn uses_report(archive: Archive) -> Text {
  var lines: List<Text> = ["Uses on {archive.day}"]
  for survey in surveys(archive) {
    lines += ["", "{survey.use} means: {survey.meaning}"]
    for community, stance in survey.stances {
      lines += indented(stance_lines(archive.catalog, community, survey.use, stance))
    }
  }

  page(lines)
}

fn meaning_lines(archive: Archive, communities: [Text], purpose_or_use: Str) -> List<Text> {
  catalog = archive.catalog
  if catalog.uses.get(purpose_or_use) is some(meaning) {
    return ["{purpose_or_use} means: {meaning}"] + communities.flat_map(community => {
      stance_lines(
        catalog,
        community,
        purpose_or_use,
        archive.look_up_stance(community, purpose_or_use),
      )
    })
  }

  communities.map(community => match catalog.communities[community].purposes.get(purpose_or_use) {
    some(meaning) => "For {community}, {purpose_or_use} means: {meaning}"
    none => no_such_term(community, purpose_or_use)
  })
}

fn stance_lines(catalog: Catalog, community: Str, use: Str, stance: Stance) -> List<Text> {
  match stance.latest {
    :unsaid => [unsaid(community, use)]
    :declined(on) => [declined(community, use, on)]
    :accepted(terms) => stance.given.map(term => {
      counts = if terms.has(term) { "counts" } else { "once counted" }
      meaning = catalog.communities[community].purposes[term]
      "For {community}, {use} {counts} as {term}: {meaning}"
    })
  }
}

// Each of these three is said of a community, and again as the first reason of each of its
// passages.
fn no_such_term(community: Str, term: Str) -> Text { "{community} has no such term as {term}" }

fn unsaid(community: Str, use: Str) -> Text { "{community} hasn't said what {use} counts as" }

fn declined(community: Str, use: Str, on: Date) -> Text { "{community} declined {use} on {on}" }

fn contents_text(loan: Loan) -> Text {
  match loan.contents {
    :excerpt(span) => "{loan.recording} {span}"
    :passages(names) => "{names.join(", ")} from {loan.recording}"
  }
}

fn stretch_lines(found: Availability) -> List<Text> {
  width = found.stretches.map(stretch => "{stretch.span}".size).max()
    else panic("the stretches cover at least a second")
  found.stretches.map(
    stretch => "{stretch.span}".pad_end(width) + "  " + access_text(stretch.access)
  )
}

fn access_text(access: Access) -> Text {
  match access {
    :open => "open"
    :closed(passages) => "closed: {passages.join(", ")}"
    :unassigned => "closed: in no passage"
  }
}

fn reason_lines(catalog: Catalog, found: Availability) -> List<Text> {
  found.closed_passages.flat_map(passage => {
    passage.obstacles.map(obstacle => "{passage.name}: {reason(catalog, passage.name, obstacle)}")
  })
}

fn reason(catalog: Catalog, passage: Str, obstacle: Obstacle) -> Text {
  match obstacle {
    :no_such_term(community, term) => no_such_term(community, term)
    :unsaid(community, use) => unsaid(community, use)
    :declined(community, use, on) => declined(community, use, on)
    :no_custodian => "no custodian is known"
    :vacant(former) => "nobody has yet succeeded {former}"
    :disputed(claimants) => "its custodianship is disputed by {claimants.join(", ")}"
    :closure(closure) => {
      term = catalog.communities[catalog.passages[passage].community].closures[closure.term]
      end = if closure.last_day is some(last) { "through {last}" } else { "until it's lifted" }
      "{closure.term} from {closure.first_day} {end} ({term.meaning})"
    }
    :no_permission(custodian) => "{custodian} hasn't given permission"
    :expired(custodian, last_day) => "the permission of {custodian} ran through {last_day}"
    :withdrawn(custodian, by, on) if custodian == by => "{by} withdrew permission on {on}"
    :withdrawn(custodian, by, on) =>
      "{by} withdrew permission on {on}, and {custodian} inherits that"
    :for_term(term, wish) => "for {term}, {reason(catalog, passage, wish)}"
  }
}

fn contact_lines(catalog: Catalog, found: Availability) -> List<Text> {
  found.whom_to_ask().map(contact => {
    var topics =
      found.closed_passages.filter(passage => passage.ask.has(contact)).map(passage => passage.name)
    if found.ask_about_unassigned == contact { topics.push("what's in no passage") }
    "{address(catalog, contact)}, about {topics.join(", ")}"
  })
}

fn address(catalog: Catalog, contact: Contact) -> Text {
  match contact {
    :custodian(name) => "{name} ({catalog.people[name]})"
    :community(name) => "{name} ({catalog.communities[name].contact})"
  }
}

fn indented(lines: [Text]) -> List<Text> { lines.map(line => "  {line}") }

// A control character in a name could otherwise redraw a line, and make "closed" read "open".
fn page(lines: [Text]) -> Text {
  lines.map(line => printf.replace_control_chars(line) + "\n").join("")
}
