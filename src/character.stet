// Monty's theories of character. In their words, @ stands for the player's name.
import ./contest { Contest }
import ./score { Side }

// `is_praise` says whether the player is expected to win the contest that tests the theory.
pub table Character | is_praise: Bool | label: Str {
  born_winner       | true            | "a born winner"
  avenger           | true            | "a person with a grudge"
  landlord          | true            | "the landlord of this court"
  ice               | true            | "made of ice"
  self_saboteur     | false           | "afraid of happiness"
  homebody          | true            | "a natural homeowner"
  host              | false           | "too good a host"
  brooder           | false           | "a brooder"
  goldfish          | true            | "a goldfish"
  monk              | true            | "a monk"
  fidget            | false           | "a fidget"
  diva              | true            | "addicted to drama"
  honest_soul       | true            | "an honest soul"
  overreacher       | false           | "a chronic overreacher"
  haunted           | false           | "haunted"
  schemer           | true            | "a schemer"
  pirate            | true            | "a pirate"
  shy               | false           | "scared of intimacy"
  poet              | false           | "a failed poet"
  broken            | false           | "a broken spirit"
}

pub fn Character.contest(self, about: Side) -> Contest {
  match self {
    :born_winner | :avenger | :landlord => :matches
    :ice => :break_points(about)
    :self_saboteur => :break_points(about.other())
    :homebody | :host => :service_games(about)
    :brooder | :goldfish => :points_after_error(about)
    :monk | :fidget => :long_rallies
    :diva => :deuce_points
    :honest_soul | :overreacher => :forehands(about)
    :haunted | :schemer => :backhands(about)
    :pirate | :shy => :net_shots(about)
    :poet => :drop_shots(about)
    :broken => :games
  }
}

pub table reasoning(character: Character) -> Str {
  :born_winner   => "I watched @ open the tube of balls, and there was no doubt in it."
  :avenger       => "@ has been replaying that last defeat in every supermarket queue since."
  :landlord      => "@ didn't walk on today so much as come round to inspect the property."
  :ice           => "Show @ a crisis and the pulse actually drops."
  :self_saboteur => "Offer @ something lovely and @ asks what the catch is."
  :homebody      => "A service game is a little house, and @ checks the locks twice."
  :host          => "A guest arrives in @'s service game and @ offers them the good chair."
  :brooder       => "@ doesn't make a mistake so much as move in with it."
  :goldfish      => "Nothing bad has ever happened to @, as far as @ can recall."
  :monk          => "@ wants nothing, and can go on wanting it for hours."
  :fidget        => "@ is the sort who opens the oven to see how the souffle's doing."
  :diva          => "@ lets it get to deuce on purpose, for the lighting."
  :honest_soul   => "You can't hit a forehand like @'s and lie on a tax return."
  :overreacher   => "Every forehand of @'s is a kitchen extension without planning permission."
  :haunted       => "The backhand is where we keep our childhood, and @'s is rattling the door."
  :schemer       => "Nobody gets a backhand like @'s without something to hide."
  :pirate        => "@ sees a net and thinks only of boarding."
  :shy           => "@ gets close to the net, and to another human being, and panics."
  :poet          => "Each of @'s drop shots is a sonnet that no magazine would take."
  :broken        => "Look at @'s shoulders. Those shoulders have already gone home."
}

pub table apology(character: Character) -> Str {
  :born_winner   => "It turns out that anyone can open a tube."
  :avenger       => "@ seems to have forgiven everybody, and nobody told me."
  :landlord      => "@ was only ever subletting."
  :ice           => "There's a puddle where my theory was."
  :self_saboteur => "@ looks perfectly happy. I find it hurtful."
  :homebody      => "The key was under the mat the whole time."
  :host          => "@ has started stacking the chairs and yawning."
  :brooder       => "@ has moved on. I, evidently, have not."
  :goldfish      => "@ remembers everything. I wish I didn't."
  :monk          => "@ has left the order."
  :fidget        => "The souffle has risen, and I'm wearing it."
  :diva          => "@ has missed the cue and walked into the scenery."
  :honest_soul   => "I'd now like to see those tax returns."
  :overreacher   => "The council has approved the extension."
  :haunted       => "It was just the pipes."
  :schemer       => "If there's a scheme, @ hasn't been told about it."
  :pirate        => "@ is at best a passenger on a ferry."
  :shy           => "@ and the net are very happy together, and I wish them well."
  :poet          => "@ has found a publisher."
  :broken        => "The shoulders had only popped out for milk."
}
