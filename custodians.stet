// The library, as other programs see it. README.md has an example, and says what's proved.

pub module

import ./src/archive
import ./src/availability as answers
import ./src/catalog
import ./src/custody
import ./src/event
import ./src/history
import ./src/recall
import ./src/refusal
import ./src/register
import ./src/span
import ./src/stance
import ./src/stretches
import ./src/survey

// What staff declare.
pub type Catalog = catalog.Catalog
pub type ClosureTerm = catalog.ClosureTerm
pub type Community = catalog.Community
pub type Days = catalog.Days
pub type Inheritance = custody.Inheritance
pub type Length = catalog.Length
pub type Passage = catalog.Passage
pub type Recording = catalog.Recording
pub type Second = span.Second
pub type Span = span.Span

// What has happened.
pub type Entry = history.Entry
pub type Event = event.Event
pub type History = history.History

// The state on one day.
pub type Archive = archive.Archive
pub type Closure = custody.Closure
pub type Contents = archive.Contents
pub type Loan = archive.Loan
pub type Stance = stance.Stance
pub type Word = stance.Word

// Answers.
pub type Access = stretches.Access
pub type Availability = answers.Availability
pub type ClosedPassage = answers.ClosedPassage
pub type Contact = answers.Contact
pub type Obstacle = custody.Obstacle
pub type Recall = recall.Recall
pub type Stretch = stretches.Stretch
pub type Survey = survey.Survey

// Failures.
pub type BadEntry = history.BadEntry
pub type Kind = refusal.Kind
pub type Mistake = register.Mistake
pub type Problem = register.Problem
pub type Refusal = refusal.Refusal

// Reads the text of a register. Fails at its first mistake, or if it doesn't end with a line break.
pub fn read_register(text: Str) -> History fails Mistake { register.read_register(text) }

// Says which stretches of a recording are open for a purpose or a use, and whom to ask about the
// rest.
pub fn availability(state: Archive, recording: Str, purpose: Str) -> Availability fails Refusal {
  answers.availability(state, recording, purpose)
}

// Returns the copies that are out and hold anything closed, oldest loan first.
pub fn recalls(state: Archive) -> List<Recall> { recall.recalls(state) }

// Says what each community has said about each use, both in the order declared.
pub fn surveys(state: Archive) -> List<Survey> { survey.surveys(state) }
