import icons { Icon }
import widgets/dialog
import ../game { Stage }
import ../players { Player }
import ../sitting { name_of }
import ../story { Story }
import ./cradle { StringKey }
import ./home { Rules }
import ./journal { Journal }
import ./secrets { ask_to_look }

table Panel | title: Str {
  journal   | "Story so far"
  rules     | "How to play"
}

pub view TopBar(stage: Stage, told: Story) {
  var open: Panel? = none

  action leave() {
    skip if running

    if stage == :revealed
        or await dialog.confirm(
          "Drop the string?",
          detail: "This story and its hopes will be lost.",
          accept: "Drop it",
          decline: "Keep playing",
          is_destructive: true,
        ) {
      sitting.leave()
    }
  }

  <header>
    <h1>"Your Turn to Hold It"</h1>
    if stage is :telling | :guessing {
      <div class="hopes">
        for player in Player.all {
          <button class="ghost who {player.name}" on.click={ask_to_look(player, :hope)}>
            <Icon name={icons.eye}/>"{name_of(player)}’s hope"
          </button>
        }
      </div>
      <Tool label={Panel.journal.title} icon={icons.book_open} on.press={@open = :journal}/>
    }
    <Tool label={Panel.rules.title} icon={icons.circle_question_mark} on.press={@open = :rules}/>
    <Tool label="New story" icon={icons.rotate_ccw} on.press={leave()}/>
  </header>
  <dialog.ConfirmDialog/>
  if @open is some(panel) {
    <dialog.Dialog class="panel" aria-label={panel.title} on.close={@open = none}>
      <button class="ghost icon close" aria-label="Close" on.click={@open = none}>
        <Icon name={icons.x}/>
      </button>
      match panel {
        :journal => <Journal told={told}/>
        :rules => {
          <Rules/>
          <StringKey/>
        }
      }
    </dialog.Dialog>
  }
}

// On a phone, only the icon shows.
view Tool(label: Str, icon: icons.Drawing, on.press) {
  <button class="ghost" aria-label={label} on.click={on.press()}>
    <Icon name={icon}/><span class="wide-only">{label}</span>
  </button>
}
