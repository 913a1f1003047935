// Proposes a surprise party for each seed that it can, to be named and pasted into site/src/rules.
import cli
import random { Rng }
import /site/src/rules/booth { Booth }
import /site/src/rules/parade { Birthday }
import /site/src/rules/town { Town }
import /site/src/rules/words { Host }
import ./drafts
import ./ladders { Ladders }
import ./survey { Spellings, survey }

// Proposes towns for surprise parties.
data Options {
  host: Host,        // whose birthday it is
  candles: Candles,  // this also sets the size of the town
  first_seed: u32 = 1,
  seeds: u32 = 20,           // how many to try
  allows_new: Bool = false,  // allow spellings that nobody has judged, and list them
}

type Candles = Int where 4 <= it <= 9

Options is cli.Cli {
  host as "LETTER",
  candles as "CANDLES",
  first_seed as "--from",
  seeds as "--seeds",
  allows_new as "--new"
}

table grid_for(candles: Candles) -> (Int, Int) {
  4..=5 => (5, 4)
  6..=7 => (6, 5)
  else  => (7, 5)
}

const drafts_a_seed = 40_000

data Proposal {
  birthday: Birthday,
  town: Town,
  hint_directions: Text,
  star_directions: Text,
  most_breath: Int,
  unjudged: List<Text>,
}

// The booths that earn the star, and then any more that it takes to win without it or speak too
// early.
data Fair { birthday: Birthday, starring: List<Booth>, others: List<Booth> }

fn choose_booths(edit rng: Rng, ladders: Ladders, host: Host, candles: Int) -> Fair? {
  first_word = try rng.choice(ladders.first_words())
  breaths = candles + rng.between(1, candles / 3 + 1)
  var booths = (try ladders.climb(edit rng, first_word, breaths, [], breaths + 1)).new_booths
  for fewer in [candles, rng.between(1, candles - 1)] {
    spare = candles + 4 - booths.size
    booths.append((try ladders.climb(edit rng, first_word, fewer, booths, spare)).new_booths)
  }

  birthday = Birthday { host, first_word, candles }
  Fair { birthday, starring: booths[..=breaths], others: booths[breaths + 1..] }
}

// Returns none unless the town is a real puzzle, with no booth or corner that's only for show.
fn as_puzzle(birthday: Birthday, spellings: Spellings, town: Town) -> Proposal? {
  found = survey(spellings, town)
  hint_directions = try found.neat_roads.get(birthday.candles)
  star_directions = try found.neat_roads.get(found.most_breath)
  distances = drafts.distances(town)
  is_puzzle = found.most_breath > birthday.candles
    and found.neat_roads.any((breath, _) => breath < birthday.candles)
    and found.shortest_win != distances.get(town.cake)
    and found.working_booths.size == town.booths.size
    and distances.size == town.columns * town.rows
  if not is_puzzle { return none }

  unjudged = found.unjudged.keys().sorted()
  Proposal {
    birthday,
    town,
    hint_directions,
    star_directions,
    most_breath: found.most_breath,
    unjudged,
  }
}

fn propose(options: Options, ladders: Ladders, seed: Int) -> Proposal? {
  var rng = random.new(seed)
  (columns, rows) = grid_for(options.candles)
  fair = try choose_booths(edit rng, ladders, options.host, options.candles)
  spellings = Spellings(fair.birthday, fair.starring + fair.others)
  for _ in 0..drafts_a_seed {
    town = drafts.draft(edit rng, columns, rows, fair.starring, fair.others) else continue
    proposal = as_puzzle(fair.birthday, spellings, town) else continue
    if options.allows_new or proposal.unjudged.is_empty() { return proposal }
  }

  none
}

fn Proposal.source(self) -> Text {
  Birthday { host, first_word, candles } = @birthday
  plan = drafts.plan_of(@town).join("\n    ")
  quotes = "\"\"\""
  """
    Party \{
      place: "",
      invitation: "",
      birthday: Birthday \{ host: :{host.name}, first_word: "{first_word}", candles: {candles} },
      town: Town.parse({quotes}
        {plan}
        {quotes}),
      hint_directions: "{@hint_directions}",
      star_directions: "{@star_directions}",
      most_breath: {@most_breath},
    },
    """
}

fn main() -> u8 {
  options = cli.read<Options>("planner") catch e { return cli.report(e) }
  ladders = Ladders(options.host)
  for seed in Int(options.first_seed)..Int(options.first_seed) + options.seeds {
    proposal = propose(options, ladders, seed) else continue
    if not proposal.unjudged.is_empty() {
      Console.print("// Judge these first: {proposal.unjudged.join(" ")}")
    }

    Console.print(proposal.source())
  }

  0
}
