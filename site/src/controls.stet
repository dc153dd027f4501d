// The toolbar, the keys and the help.
import icons { Icon }
import widgets/dialog
import widgets/shortcuts
import ./session
import ./viewer/command { Command }

var listener = shortcuts.Listener()
var shows_help = false

live bindings = Command.all.map(command => shortcuts.Command {
  id: command,
  label: command.label,
  keys: command.keys,
})

pub fn hear_key(event: KeyEvent) {
  command = @listener.press(event, @bindings) else return
  if command.repeats or not event.repeat { session.send(:command(command)) }
}

pub view Toolbar() {
  <div class="toolbar panel" role="group" aria-label="Controls">
    <Tool command={:pause} is_on={session.report.is_paused}><Icon name={icons.pause}/></Tool>
    <Tool command={:hurry} is_on={session.report.is_fast}><Icon name={icons.fast_forward}/></Tool>
    <Tool command={:plans} is_on={session.report.shows_plans}><Icon name={icons.route}/></Tool>
    <Tool command={:follow} is_on={session.report.followed is not none}>
      <Icon name={icons.bird}/>
    </Tool>
    <Tool command={:add_ice} disabled={not session.report.has_room_for_ice}>
      <Icon name={icons.snowflake}/>
    </Tool>
    <MeltTool is_melted={session.report.has_melted_ice}/>
    <button class="ghost" aria-label="Help" data-tip="Help" on.click={@shows_help = true}>
      <Icon name={icons.info}/>
    </button>
  </div>
}

// It's one button in both uses, so that it keeps the focus, and always has room for the longer
// words.
view MeltTool(is_melted: Bool) {
  longer = "Bring ice back"

  <Tool
    command={:melt_or_bring_back}
    label={if is_melted { longer } else { "Melt ice" }}
    room_for={longer}
  >
    <Icon name={if is_melted { icons.undo_2 } else { icons.sun }}/>
  </Tool>
}

// `is_on` is none for a button that isn't a switch. `label` is none for one that has its command's.
view Tool(
  command: Command,
  children: view(),
  is_on: Bool? = none,
  label: Str? = none,
  room_for: Str? = none,
  ...button,
) {
  words = label else command.label
  <button
    class="ghost"
    aria-label={words}
    aria-pressed={is_on}
    data-tip={words}
    data-tip-keys={command.keys.upper_ascii()}
    on.click={session.send(:command(command))}
    ...
  >
    children()
    <span class="wide-only" data-room-for={room_for}>{words}</span>
  </button>
}

pub view Help() {
  if not @shows_help { return }
  <dialog.Dialog aria-label="Help" on.close={@shows_help = false}>
    // The focus would otherwise start at Close, and scroll the help to its end.
    <h2 tabindex="-1" autofocus>"One breath down"</h2>
    <p>
      "A puffin has one breath for going down, chasing fish and coming back, and it rests until it has "
      "got that breath back. It dives where it last caught something, copies a neighbor whose beak is "
      "fuller, or else tries its luck. Silver tracks show its dives, and golden glints its catches. "
      "A golden arc above the water is one bird copying another."
    </p>
    <p>
      "One bird in four has a chick on the cliff, and flies its catch home. A chick's belly holds 4 "
      "fish, and each takes 20 seconds to digest. It grows only while it digests, begs when it's "
      "empty, and fledges after 9 fish. A parent scouts for a new place to dive after every third "
      "feeding, or when its chick is hungry and it has no fish and nobody to copy."
    </p>
    <ul>
      <li>"Drag a school anywhere. At the very bottom, hardly a bird can afford to reach it."</li>
      <li>"Drag a floe to slide it, or one of its ends to stretch it."</li>
      <li>
        "Drag along open water to freeze it. Ice always waits for a bird that it would strand."
      </li>
      <li>
        "Melt ice clears the sea, and then reads Bring ice back. Press it again, and the same floes "
        "return, unless you've made new ice since. One that would strand a bird waits for it."
      </li>
      <li>"Tap a bird to follow it and watch its air. Tap the water to stop."</li>
      <li>"Tap a chick to follow its parent."</li>
    </ul>
    <shortcuts.Sheet commands={@bindings}/>
    <button class="primary" on.click={@shows_help = false}>"Close"</button>
  </dialog.Dialog>
}
