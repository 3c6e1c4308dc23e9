// The buttons that pause, hurry and restart the migration, and the keys for them and the tools.
import icons { Icon }
import widgets/shortcuts { Command }
import ../exhibit
import ../state/choices
import ../tools { Tool }

pub type Order = choose(Tool) | pause | hurry | help

pub const shortcut_keys: List<Command<Order>> = [
  Command { id: :choose(:look), label: "Look", keys: "l" },
  Command { id: :choose(:drain), label: "Drain", keys: "d" },
  Command { id: :choose(:add), label: "Add", keys: "a" },
  Command { id: :choose(:protect), label: "Protect", keys: "p" },
  Command { id: :choose(:remove), label: "Remove", keys: "r" },
  Command { id: :pause, label: "Pause", keys: "k" },
  Command { id: :hurry, label: "Fast forward", keys: "f" },
  Command { id: :help, label: "How it works", keys: "?" },
]

pub var shows_help = false

pub fn obey(order: Order) {
  match order {
    :choose(tool) => choices.choose(tool)
    :pause => choices.toggle_pace(:paused)
    :hurry => choices.toggle_pace(:fast)
    :help => @shows_help = not @shows_help
  }
}

pub view CommandButtons() {
  <div class="commands">
    <IconButton label="Pause" aria-pressed={choices.pace == :paused} on.click={obey(:pause)}>
      <Icon name={icons.pause}/>
    </IconButton>
    <IconButton label="Fast forward" aria-pressed={choices.pace == :fast} on.click={obey(:hurry)}>
      <Icon name={icons.fast_forward}/>
    </IconButton>
    <IconButton label="Start over" on.click={exhibit.start_over()}>
      <Icon name={icons.rotate_ccw}/>
    </IconButton>
    <IconButton label="How it works" on.click={obey(:help)}><Icon name={icons.info}/></IconButton>
  </div>
}

view IconButton(label: Literal, children: view(), ...button) {
  <button class="ghost icon small" aria-label={label} data-tip={label} ...>children()</button>
}
