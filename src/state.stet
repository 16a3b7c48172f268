// What the server saves, and the rules that it follows. Rows are held in memory, and each change is
// synced to a log on disk before the reply is sent.
import unicode
import server/members
import server/private_rows { Private }
import server/saved_state
import server/store
import ../share/units { Power }
import ./request { Request, Stamp, who_may_step }
import ./roles { Role }

// A form shows the message that follows each `where`.
pub type Name = Text
  where not it.is_blank() and it.char_count() <= 100, "Enter a name of up to 100 characters."

pub type Note = Text where it.char_count() <= 300, "Keep this to 300 characters."

pub data Building { name: Name, steward_ids: List<Text> }

pub data BuildingIndexes { name: store.Index<Text> }

pub BuildingIndexes is store.Indexes<Text, Building> {
  fn add_keys(edit self, _id: Text, building: Building) {
    @name.add_unique(unicode.name_key(building.name))
  }
}

// Something that a building can switch off.
pub data Item { building_id: Text, name: Name, power: Power, essential_until: Moment? = none }

pub fn Item.is_essential(self, now: Moment) -> Bool {
  @essential_until is some(until) and now < until
}

pub data ItemIndexes { building: store.Index<Text> }

pub ItemIndexes is store.Indexes<Text, Item> {
  fn add_keys(edit self, _id: Text, item: Item) { @building.add(item.building_id) }
}

// A spell on the generators.
pub data Event { reason: Name, target: Power, started: Moment, ended: Moment? = none }

// An event that hasn't ended has the key `running`.
pub data EventIndexes { phase: store.Index<Int> }

const running = 0

pub EventIndexes is store.Indexes<Text, Event> {
  fn add_keys(edit self, _id: Text, event: Event) {
    if event.ended is none { @phase.add(running) }
  }
}

pub data RequestIndexes {
  event: store.Index<Text>,
  building: store.Index<Text>,
  open: store.Index<(Text, Text)>,  // by event and item
}

pub RequestIndexes is store.Indexes<Text, Request> {
  fn add_keys(edit self, _id: Text, request: Request) {
    @event.add(request.event_id)
    @building.add(request.building_id)

    // The store refuses a second row with this key, so no item counts twice.
    if request.is_open() { @open.add_unique((request.event_id, request.item_id)) }
  }
}

pub type Notes = store.Table<Text, Private<Note>>

pub type State {
  pub time_zone: Text = "",  // It's "" until an operator chooses one.

  // By user id. Show these to others, and not email addresses.
  pub names: store.Table<Text, Name> = store.Table(),
  pub buildings: store.Table<Text, Building, store.InMemory, BuildingIndexes> = store.Table(),
  pub items: store.Table<Text, Item, store.InMemory, ItemIndexes> = store.Table(),
  pub events: store.Table<Text, Event, store.InMemory, EventIndexes> = store.Table(),
  pub requests: store.Table<Text, Request, store.InMemory, RequestIndexes> = store.Table(),

  // These can say where a building's switchgear is and what it can't do without, so each is
  // private to its building. Instructions are by item id, and reasons for declining by request id.
  pub instructions: Notes = store.Table(),
  pub reasons: Notes = store.Table(),
}

pub State is store.Tables

pub fn State.is_steward(self, user_id: Str, building_id: Str) -> Bool {
  // The rules and the code both call this, so only this claim would notice a mistake in it.
  claim result
    == (@buildings.get(building_id) is some(own) and any id in own.steward_ids { id == user_id })

  building = @buildings.get(building_id) else return false
  building.steward_ids.has(user_id)
}

pub fn State.is_running(self, event_id: Str) -> Bool {
  @events.get(event_id) is some(event) and event.ended is none
}

pub fn State.running_count(self) -> Int { @events.count_by(it => it.phase, running) }

pub fn State.running_event(self) -> (Text, Event)? {
  @events.all_with_key(it => it.phase, running).to_list().first()
}

pub fn State.has_open_request(self, event_id: Str, item_id: Str) -> Bool {
  @requests.count_by(it => it.open, (event_id, item_id)) > 0
}

// The id of the item's open request in the running event.
pub fn State.open_request_for(self, item_id: Str) -> Text? {
  (event_id, _) = try @running_event()
  (id, _) = try @requests.find(it => it.open, (event_id, item_id))
  id
}

pub const database = saved_state.Database<State>.new()

// Users sign in with an email address that they've shown is theirs. Their session is in a cookie.
pub const store_options: saved_state.Options = saved_state.Options {
  members: members.Options {
    token_transport: :cookie,
    names: :confirmed_emails,
    // So that an admin who leaves can be removed by another. Any admin can then demote or disable
    // the rest, so say that in your README.
    top_role: Role.admin.rank(),
  },
}

pub State is saved_state.Stored {
  keeps_members = true
  keeps_jobs = true
  staff_role = Role.operator.rank()  // The lowest rank for an export that takes `Staff`.

  // This runs after every change, whichever mutation, job or sign-up made it. If a rule is broken,
  // nothing is saved. Each `proved require` shows that no mutation can break its rule.
  fn rules(before: State, after: State, edit tx: saved_state.Tx) {
    State { time_zone, names, buildings, items, events, requests, instructions, reasons } = after
    is_operator = tx.role >= Role.operator.rank()

    only_own_name = names.all_changes(before.names, (member_id, _, _) => member_id == tx.user_id)
    tx.guard_rule("only an operator can set someone else's name", only_own_name or is_operator)

    same_campus =
      time_zone == before.time_zone and buildings.all_changes(before.buildings, (_, _, _) => false)
    kept_campus = tx.keeps_rule("only an operator sets up the campus", is_operator or same_campus)
    proved require kept_campus

    own_items = items.all_changes(before.items, (_, old_item, new_item) => {
      if old_item is some(item) and not before.is_steward(tx.user_id, item.building_id) {
        return false
      }

      saved = new_item else return true
      before.is_steward(tx.user_id, saved.building_id)
    })

    kept_items = tx.keeps_rule("only its steward changes a building's list", own_items)
    proved require kept_items

    own_notes = before.only_own_notes(tx.user_id, before.instructions, instructions)
      and before.only_own_notes(tx.user_id, before.reasons, reasons)
    tx.guard_rule("only its steward writes a building's notes", own_notes)

    same_events = events.all_changes(before.events, (_, _, _) => false)
    kept_events = tx.keeps_rule("only an operator runs events", is_operator or same_events)
    proved require kept_events

    only_one = after.running_count() <= max(1, before.running_count())
    kept_only_one = tx.keeps_rule("only one event runs at a time", only_one)
    proved require kept_only_one

    was_running = events.all_old_rows(before.events, event => event.ended is none)
    kept_ended = tx.keeps_rule("an event that has ended stays as it was", was_running)
    proved require kept_ended

    fairly_asked = requests.all_changes(before.requests, (_, old_request, new_request) => {
      (none, some(request)) = (old_request, new_request) else return true
      is_operator and before.may_be_asked(request, tx.now)
    })

    kept_asking =
      tx.keeps_rule("only an operator asks, and never for what's essential", fairly_asked)
    proved require kept_asking

    own_answers = requests.all_changes(before.requests, (_, old_request, new_request) => {
      (some(was), some(request)) = (old_request, new_request) else return true
      match who_may_step(was.status, request.status, Stamp { user_id: tx.user_id, at: tx.now }) {
        some(:steward) => before.is_steward(tx.user_id, was.building_id)
        some(:operator) => is_operator
        none => false
      }
    })

    kept_answers = tx.keeps_rule("only a building's own steward answers for it", own_answers)
    proved require kept_answers

    in_time = requests.all_changes(before.requests, (_, _, new_request) => {
      request = new_request else return true
      request.status is :restored(_, _) or before.is_running(request.event_id)
    })

    kept_in_time = tx.keeps_rule("after an event, items can only be restored", in_time)
    proved require kept_in_time

    same_terms = requests.all_changes(before.requests, (_, old_request, new_request) => {
      was = old_request else return true
      new_request is some(request) and request == Request { ..was, status: request.status }
    })

    kept_terms = tx.keeps_rule("a request is never removed or rewritten", same_terms)
    proved require kept_terms
  }
}

// A new request is unanswered, and is for an item as it's listed, which isn't essential today.
fn State.may_be_asked(self, request: Request, now: Moment) -> Bool {
  item = @items.get(request.item_id) else return false
  request.status is :asked
    and request.building_id == item.building_id
    and request.power == item.power
    and not item.is_essential(now)
}

fn State.only_own_notes(self, user_id: Str, before: Notes, after: Notes) -> Bool {
  after.all_old_rows(before, note => @is_steward(user_id, note.owner))
    and after.all_new_values(before, note => note.owner, owner => @is_steward(user_id, owner))
}
