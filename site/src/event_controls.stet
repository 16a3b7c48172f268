// An event's heading, and the operator's forms for declaring, changing and ending one.
import editing { Draft }
import locale
import widgets/dialog
import ../../share/units { kw }
import ../../src/events { ShownEvent }
import ./layout { Field, FormButtons, FormDialog }

pub view DeclareForm() {
  <form class="card declare" on.submit={_ = await Server.events.declare(form)}>
    <Field label="What's happening" name="reason" placeholder="Ice storm" required/>
    <Field label="Kilowatts to cut" name="target" inputmode="decimal" required/>
    <button class="primary">"Declare an event"</button>
  </form>
}

pub view EventHeader(shown: ShownEvent, is_operator: Bool) {
  <header>
    <hgroup>
      <h1>"{shown.details.reason}: cut {kw(shown.details.target)}"</h1>
      if shown.ended is some(ended) {
        <p>"{locale.date_time(shown.started)} to {locale.date_time(ended)}"</p>
      } else {
        <p>
          <span class="status warning">
            "On generators since {locale.date_time(shown.started)}"
          </span>
        </p>
      }
    </hgroup>
    if is_operator and shown.ended is none { <EventButtons shown={shown}/> }
  </header>
}

view EventButtons(shown: ShownEvent) {
  var is_editing = false

  <button on.click={@is_editing = true}>"Change target"</button>
  <button
    on.click={
      detail =
        "Credit stops, unanswered requests lapse, and stewards are told to switch things back on."
      if await dialog.confirm("Is the campus back on the grid?", detail: detail, accept: "End it") {
        await Server.events.end(shown.id)
      }
    }
  >
    "End event"
  </button>
  if @is_editing {
    <TargetDialog shown={shown} on.close={@is_editing = false}/>
  }
}

view TargetDialog(shown: ShownEvent, on.close) {
  var draft = Draft.of(shown.details)

  <FormDialog title="Change the target" on.close={on.close()}>
    <form
      edits={edit @draft}
      key={shown.id}
      on.submit={
        await Server.events.change(shown.id, form)
        on.close()
      }
    >
      <Field
        label="Kilowatts to cut"
        value={edit @draft.target}
        inputmode="decimal"
        required
        autofocus
      />
      <Field label="What's happening" value={edit @draft.reason} required/>
      <FormButtons submit="Save" on.cancel={on.close()}/>
    </form>
  </FormDialog>
}
