// The buttons under a run, and their keys.
import icons { Icon }
import widgets/shortcuts { Command, KeyCaps }
import ../../share/reasons { Reason }
import ./counts { posts_text }

pub type RunCommand = clear | hide | next

pub fn run_commands() -> List<Command<RunCommand>> {
  [
    Command { id: RunCommand.clear, label: "clear", keys: "c" },
    Command { id: RunCommand.hide, label: "hide", keys: "h" },
    Command { id: RunCommand.next, label: "next thread", keys: "n" },
  ]
}

// `count` is how many posts are ticked, or none if there are none left to tick.
pub view RunButtons(count: Int?, may_press: Bool, edit reason: Reason, on.choose: RunCommand) {
  <div class="row">
    if count is some(ticked) {
      <button class="primary" disabled={not may_press} on.click={on.choose(:clear)}>
        <Icon name={icons.check_check}/>"Clear {posts_text(ticked)}"
      </button>
      <button disabled={not may_press} on.click={on.choose(:hide)}>
        <Icon name={icons.eye_off}/>"Hide {posts_text(ticked)}"
      </button>
      <select
        aria-label="Reason for hiding"
        value={edit @reason}
        on.keydown={event.stop_propagation()}
      >
        for choice in Reason.all {
          <option value={choice.name}>"as {choice.label.lower_ascii()}"</option>
        }
      </select>
    }
    <button class="ghost end" on.click={on.choose(:next)}>
      "Next thread"<Icon name={icons.arrow_right}/>
    </button>
  </div>
  <small class="row muted wide-only">
    for command in run_commands() key command.id {
      <span><KeyCaps keys={command.keys}/>" {command.label}"</span>
    }
  </small>
}
