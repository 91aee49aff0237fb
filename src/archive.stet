// All that's saved between runs.
import json { Json }
import unicode
import ./remarks { Remarks }
import ./score { Side }
import ./scorecard { Change, Scorecard }
import ./theory { Theory }

// A match's number is its place in the archive, counted from 1.
pub data Match { card: Scorecard, said: Remarks = Remarks(), theories: List<Theory> = [] }

pub fn Match.apply(edit self, change: Change) {
  @card.apply(change)
  @said.renumber(change)
  for edit theory in @theories { theory.at = change.moved(theory.at) }
}

// Moves each player to the other side of the card, along with all that has been said about them.
fn Match.swap_sides(edit self) {
  @card = @card.swapped()
  @said.swap_sides()
  for edit theory in @theories {
    theory.about = theory.about.other()
    theory.evidence = theory.evidence.map(fact => fact.swapped())
  }
}

// A new name can change which player comes first in the alphabet.
pub fn Match.rename(edit self, side: Side, name: Str) {
  claim @card.is_renamed(old @card, side, name)
  claim @card.players.first <= @card.players.second

  if side is :first { @card.players.first = name } else { @card.players.second = name }
  if @card.players.first > @card.players.second { @swap_sides() }
}

pub data Archive { matches: List<Match> = [] }

pub Archive is Json { is_saved = true }

// A player keeps the spelling that they first had, so that names can be compared as they are.
// `except` is the index of a match whose spellings don't count.
pub fn Archive.spelling(self, name: Str, except: Size? = none) -> Text {
  key = unicode.name_key(name)
  for index, each in @matches {
    if index == except { continue }
    for side in Side.all {
      known = each.card.players.of(side)
      if unicode.name_key(known) == key { return known }
    }
  }

  name
}
