// A steward's part of the roll call: what to switch off, and what to switch back on.
import icons { Icon }
import widgets/dialog
import widgets/relative_time { RelativeTime }
import ../../src/answering
import ../../src/shown_request { ShownRequest }
import ./layout { Due, Field, FormButtons, FormDialog, ItemText }

// A steward's requests in the running event. Whatever they have to act on comes first.
pub view RunningDuties(requests: List<ShownRequest>) {
  live released = requests.filter(is_released)
  live others = requests.filter(request => not is_released(request))
  live is_urgent = @others.any(request => request.stage is :asked or request.is_overdue)

  if not @is_urgent { <Released cuts={@released}/> }
  <Duties requests={@others} is_running={true} has_released={not @released.is_empty()}/>
  if @is_urgent { <Released cuts={@released}/> }
}

fn is_released(request: ShownRequest) -> Bool {
  request.stage is :confirmed and request.release is not none
}

view Released(cuts: List<ShownRequest>) {
  if cuts.is_empty() { return }
  <div class="card stack tight released">
    <hgroup>
      <h2>"You can switch back on"</h2>
      <p>"The operator has released these. Each counts until you restore it."</p>
    </hgroup>
    <ul class="list">
      for cut in cuts { <Duty request={cut}/> }
    </ul>
  </div>
}

pub view Duties(requests: List<ShownRequest>, is_running: Bool, has_released: Bool = false) {
  live waiting = requests.count(request => request.stage is :asked)
  live overdue = requests.count(request => request.is_overdue)

  if requests.is_empty() { return }
  if @waiting > 0 { <title>"({@waiting}) Please power down"</title> }
  <div class="card stack tight duties" class.urgent={@waiting + @overdue > 0}>
    <h2>
      if not is_running {
        "You can switch these back on"
      } else if @waiting > 0 {
        "Please switch off {@waiting.with_noun("item", "items")}"
      } else if @overdue > 0 {
        "Please switch {@overdue.with_noun("overdue item", "overdue items")} back on"
      } else if has_released {
        "Nothing else is waiting on you. Thank you."
      } else {
        "Nothing is waiting on you. Thank you."
      }
    </h2>
    <ul class="list">
      for request in requests.sorted_by(it => (it.stage is not :asked, not it.is_overdue)) {
        <Duty request={request}/>
      }
    </ul>
  </div>
}

// During an event, the cuts that were never restored after an earlier one.
pub view LeftOff(cuts: List<ShownRequest>) {
  if cuts.is_empty() { return }
  <div class="card stack tight left-off">
    <hgroup>
      <h2>"Still off from an earlier event"</h2>
      <p>"These don't count toward this event's target."</p>
    </hgroup>
    <ul class="list">
      for cut in cuts { <Duty request={cut}/> }
    </ul>
  </div>
}

view Duty(request: ShownRequest) {
  live label = "{request.item} in {request.building}"

  <li tabindex="-1">
    <ItemText name={request.item} power={request.power} limit={request.limit}>
      <Story request={request}/>
      <Due request={request}/>
      if request.stage is :asked | :confirmed and not request.instructions.is_empty() {
        <span class="instructions">{request.instructions}</span>
      }
    </ItemText>
    match request.stage {
      :asked => <Answers request={request} label={@label}/>
      :confirmed => <RestoreButton request={request} label={@label}/>
      :declined => <span class="badge">"Declined"</span>
      :restored => <span class="badge">"Back on"</span>
      :withdrawn => <span class="badge">"No longer needed"</span>
    }
  </li>
}

view Story(request: ShownRequest) {
  "{request.building} · {request.stage.name} "
  if request.stage is not :asked { "by {request.person} " }
  <RelativeTime at={request.since} is_past={true}/>
}

view Answers(request: ShownRequest, label: Str) {
  var is_declining = false

  <div class="row answers">
    <button class="primary" aria-label="It's off: {label}" on.click={await confirm_off(request)}>
      <Icon name={icons.power}/>"It's off"
    </button>
    <button aria-label="Can't spare it: {label}" on.click={@is_declining = true}>
      "Can't spare it"
    </button>
  </div>
  if @is_declining {
    <FormDialog title="Keep {request.item} on" on.close={@is_declining = false}>
      <form on.submit={await Server.answering.decline(request.id, form)}>
        <p class="muted">"It will be marked essential, and won't be asked for again today."</p>
        <Field label="Tell the operator why (optional)" name="reason" autofocus/>
        <FormButtons submit="Keep it on today" on.cancel={@is_declining = false}/>
      </form>
    </FormDialog>
  }
}

// This asks first, since a steward can't take it back, and the next item's button takes its place.
fn confirm_off(request: ShownRequest) {
  if await dialog.confirm(question_about(request), accept: "Yes, it's off") {
    await Server.answering.confirm(request.id)
  }
}

fn question_about(request: ShownRequest) -> Text {
  claim result.contains(request.item) and result.contains(request.building)

  "Is {request.item} in {request.building} off?"
}

// This asks first, since a steward can't take it back, and it appears where they have just pressed.
view RestoreButton(request: ShownRequest, label: Str) {
  <div class="row answers">
    <span class="badge success">"Off"</span>
    <button
      aria-label="Restore {label}"
      on.click={
        if await dialog.confirm("Is {request.item} back on?", accept: "It's back on") {
          await Server.answering.restore(request.id)
        }
      }
    >
      "Restore"
    </button>
  </div>
}
