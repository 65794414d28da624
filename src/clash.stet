// Finds a no that was entered below a yes, but is dated before it. Date order would let the yes
// stand, though the no may be the newer wish, or have a mistyped year.
import time { Date }
import ./event { Event }
import ./history { Entry }

// The positions of two entries in the list that was given.
pub data Clash { yes: Size, no: Size }

// What a yes or a no is about.
type Topic =
  | wish(passage: Str, custodian: Str, purpose: Str?)  // none is every purpose
  | closure(passage: Str, term: Str)
  | word(community: Str, use: Str)

// The rule as README.md gives it, by the names in the two entries. `could_undo` in register.stet
// says instead what a yes would do to a no, and Register's claim proves that this rule covers all
// of that.
pub spec fn clashes(yes: Entry, no: Entry) -> Bool {
  no.on < yes.on and match (yes.event, no.event) {
    (:permit(passage, purpose, custodian, _), :withdraw(name, withdrawn, by)) =>
      passage == name and custodian == by and (withdrawn is none or withdrawn == purpose)
    (:reopen(passage, term, _), :close(name, closed, _)) => passage == name and term == closed
    (:accept(community, use, _), :decline(by, declined)) => community == by and use == declined
    else => false
  }
}

// Given entries in the order of the file, returns the first no that clashes with a yes above it,
// and the first such yes.
pub fn first_clash(entries: [Entry]) -> Clash? {
  claim if result is some(found) {
    found.yes < found.no < entries.size
      and clashes(entries[found.yes], entries[found.no])
      and every yes in 0..found.yes { not clashes(entries[yes], entries[found.no]) }
  }

  claim every no in 0..(result?.no else entries.size) {
    every yes in 0..no { not clashes(entries[yes], entries[no]) }
  }

  var latest_yes = Map<Topic, Date>()
  for no, entry in entries {
    invariant every above in entries[..no] {
      every topic in topics_of_yes(above.event) {
        latest_yes.get(topic) is some(latest) and above.on <= latest
      }
    }

    if topic_of_no(entry.event) is some(topic)
        and latest_yes.get(topic) is some(latest)
        and entry.on < latest {
      yes = entries[..no].find_where(
        above => entry.on < above.on and topics_of_yes(above.event).has(topic)
      ) else panic("each date came from an entry above")
      return Clash { yes, no }
    }

    keep_latest(edit latest_yes, topics_of_yes(entry.event), entry.on)
  }

  none
}

fn keep_latest(edit dates: Map<Topic, Date>, topics: [Topic], day: Date) {
  from topics

  claim every topic in topics { dates.get(topic) is some(latest) and day <= latest }
  claim every topic, was in old dates { dates.get(topic) is some(latest) and was <= latest }

  for topic in topics {
    edit latest = dates.get_or_insert(topic, day)
    if latest < day { latest = day }
  }
}

// Returns the topics of the noes that the event could undo, which is none unless it's a yes.
fn topics_of_yes(event: Event) -> List<Topic> {
  match event {
    :permit(passage, purpose, custodian, _) => [
      :wish(passage, custodian, purpose),
      :wish(passage, custodian, none),
    ]
    :reopen(passage, term, _) => [:closure(passage, term)]
    :accept(community, use, _) => [:word(community, use)]
    else => []
  }
}

// Returns what the event says no to, if it's a no.
fn topic_of_no(event: Event) -> Topic? {
  match event {
    :withdraw(passage, purpose, custodian) => :wish(passage, custodian, purpose)
    :close(passage, term, _) => :closure(passage, term)
    :decline(community, use) => :word(community, use)
    else => none
  }
}
