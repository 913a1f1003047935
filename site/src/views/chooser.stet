// All the surprise parties, behind a button on their invitations.
import icons { Icon }
import widgets/dialog
import ../game
import ../progress
import ../rules/numbering {
  Surprise, TownSize, numbers, party_index_of, party_numbered, surprise_count,
}
import ./lettering { Written }
import ./pennant { Pennant, describe }

const flags_in_a_row = 5

pub view Chooser() {
  var is_open = false

  fn choose(number: Surprise) {
    @is_open = false
    game.open_party(party_index_of(number))
  }

  <button class="opener" on.click={@is_open = true}>"Choose a party"</button>
  if @is_open {
    <dialog.Dialog
      class="chooser"
      aria-label="All the surprise parties"
      on.close={@is_open = false}
    >
      <header>
        <h2 class="blue"><Written text="Surprise parties"/></h2>
        <p id="tally">
          "{progress.surprise_wins.with_noun("win", "wins")} and "
          {progress.surprise_stars.with_noun("star", "stars")}
        </p>
        <button class="icon" aria-label="Close" on.click={@is_open = false}>
          <Icon name={icons.x}/>
        </button>
      </header>
      <div class="sizes" style.--flags-in-a-row={flags_in_a_row}>
        for size in TownSize.all {
          <section aria-label={size.title}>
            <h3>{size.title}</h3>
            for number in numbers[size.first - 1..size.last] {
              <Choice number={number} on.choose={choose(number)}/>
            }
          </section>
        }
      </div>
    </dialog.Dialog>
  }
}

view Choice(number: Surprise, on.choose) {
  live party = party_numbered(number)
  live letter = @party.birthday.host.letter
  live standing = progress.standing(@party)

  <button
    id="choice-{number}"
    class="plain choice"
    aria-label="Number {number}, {@letter}{describe(@standing)}"
    aria-current={number == game.surprise}
    autofocus={number == game.surprise}
    on.click={on.choose()}
    on.keydown={move_focus(number, event)}
  >
    <Pennant letter={@letter} color={number} standing={@standing}/>
    "{number}"
  </button>
}

fn move_focus(from: Surprise, event: KeyEvent) {
  to: Int = match event.key {
    "ArrowLeft" => from - 1
    "ArrowRight" => from + 1
    "ArrowUp" => from - flags_in_a_row
    "ArrowDown" => from + flags_in_a_row
    "Home" => 1
    "End" => surprise_count
    else => return
  }

  event.prevent_default()
  if Surprise.of(to) is some(number) { Window.focus("choice-{number}") }
}
