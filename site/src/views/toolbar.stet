// The controls that stand outside the story.
import icons { Icon }
import widgets/dialog
import ../evening
import ../rules/season { Night }
import ../singing
import ./playbill { Playbill }
import ./program_notes { ProgramNotes }

// `on.curtain_up` is sent when a performance is opened or started over.
pub view Toolbar(on.curtain_up) {
  var shows_playbill = false
  var shows_notes = false

  fn attend(night: Night) {
    evening.attend(night)
    @shows_playbill = false
    on.curtain_up()
  }

  action start_over() {
    skip if running

    night = evening.performance.night
    question = "Start {night.day} over?"
    if await dialog.confirm(
      question,
      detail: "Its libretto will be lost.",
      accept: "Tear it up",
      is_destructive: true,
    ) {
      evening.start_over(night)
      await on.curtain_up()
    }
  }

  <div class="toolbar">
    <button class="ghost" disabled={not evening.performance.has_begun()} on.click={evening.undo()}>
      <Icon name={icons.undo_2}/>"Undo"
    </button>
    <button class="ghost" disabled={not evening.performance.has_begun()} on.click={start_over()}>
      <Icon name={icons.rotate_ccw}/>"Start over"
    </button>
    <button class="ghost" on.click={@shows_playbill = true}>
      <Icon name={icons.calendar_days}/>"Season"
    </button>
    <button class="ghost" aria-pressed={singing.is_aloud} on.click={singing.toggle_sound()}>
      <Icon name={if singing.is_aloud { icons.volume_2 } else { icons.volume_x }}/>
      "Sound"
    </button>
    <button class="ghost" on.click={@shows_notes = true}>
      <Icon name={icons.info}/>"Help"
    </button>
  </div>
  if @shows_notes { <ProgramNotes on.close={@shows_notes = false}/> }
  if @shows_playbill {
    <Playbill on.pick={attend(value)} on.close={@shows_playbill = false}/>
  }
}
