// All that's saved between runs.
import json { Json }
import unicode
import ./remarks { Remarks }
import ./score { Side }
import ./scorecard { Change, Scorecard }
import ./theory { Theory }

// A match's number is its place in the archive, counted from 1.
pub data Match { card: Scorecard, said: Remarks = Remarks(), theories: List<Theory> = [] }

pub fn Match.apply(edit self, change: Change) {
  @card.apply(change)
  @said.renumber(change)
  for edit theory in @theories { theory.at = change.moved(theory.at) }
}

pub data Archive { matches: List<Match> = [] }

pub Archive is Json { is_saved = true }

// A player keeps the spelling that they first had, so that names can be compared as they are.
pub fn Archive.spelling(self, name: Str) -> Text {
  key = unicode.name_key(name)
  for each in @matches {
    for side in Side.all {
      known = each.card.players.of(side)
      if unicode.name_key(known) == key { return known }
    }
  }

  name
}
