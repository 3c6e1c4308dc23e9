// The choice of what a touch does.
import icons { Icon }
import ../state/choices
import ../tools { Tool }

pub view Toolbox(protections_left: Int) {
  <div class="segmented tools" role="group" aria-label="Tool">
    for tool in Tool.all {
      <button aria-pressed={tool == choices.tool} on.click={choices.choose(tool)}>
        match tool {
          :look => <Icon name={icons.binoculars}/>
          :drain => <Icon name={icons.droplet_off}/>
          :add => <Icon name={icons.shovel}/>
          :protect => <Icon name={icons.shield}/>
          :remove => <Icon name={icons.eraser}/>
        }
        "{tool.label}"
      </button>
    }
  </div>
  <p class="hint">
    "{choices.tool.hint}"
    if choices.tool == :protect { " You have {protections_left} left." }
  </p>
  <label class="droughts">
    <input
      type="checkbox"
      role="switch"
      checked={choices.has_droughts}
      on.change={choices.allow_droughts(checked)}
    />
    "Droughts"
  </label>
}
