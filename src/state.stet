// What the server saves. Rows are held in memory, and each change is synced to a log on disk before
// the reply is sent. state_rules.stet has the rules that it has to follow.
part state_left_off
part state_requests
part state_rules

import unicode
import server/members
import server/private_rows { Private }
import server/saved_state { Tx }
import server/store
import ../share/units { Hours, Kilowatts, Power }
import ./request { Request, Stamp, latest_by_item, who_may_step }
import ./roles { Role }

// A form shows the message that follows each `where`.
pub type Name = Text
  where not it.is_blank() and it.char_count() <= 100, "Enter a name of up to 100 characters."

pub type Note = Text where it.char_count() <= 300, "Keep this to 300 characters."

pub data Building { name: Name, steward_ids: List<Text> }

pub data BuildingIndexes { name: store.Index<Text> }

pub BuildingIndexes is store.Indexes<Text, Building> {
  fn add_keys(edit self, _id: Text, building: Building) {
    @name.add_unique(unicode.name_key(building.name))
  }
}

// Something that a building can switch off.
pub data Item {
  building_id: Text,
  name: Name,
  power: Power,
  essential_until: Moment? = none,
  limit: Hours? = none,
}

pub fn Item.is_essential(self, now: Moment) -> Bool {
  // The rules and the code both call this, so only this claim would notice a mistake in it.
  claim result == (now < (@essential_until else now))

  @essential_until is some(until) and now < until
}

pub data ItemIndexes { building: store.Index<Text> }

pub ItemIndexes is store.Indexes<Text, Item> {
  fn add_keys(edit self, _id: Text, item: Item) { @building.add(item.building_id) }
}

// A target that was replaced, and when.
pub data EarlierTarget { target: Power, until: Moment }

// A spell on the generators. Its earlier targets are in the order that they were replaced.
pub data Event {
  reason: Name,
  target: Power,
  started: Moment,
  ended: Moment? = none,
  earlier_targets: List<EarlierTarget> = [],
}

// The target that was in force at `time`, which is the first that hadn't been replaced by then.
pub spec fn Event.target_at(self, time: Moment) -> Power {
  @earlier_targets.first_where(it => time < it.until)?.target else @target
}

// An event that hasn't ended has the key `running`.
pub data EventIndexes { phase: store.Index<Int> }

const running = 0

pub EventIndexes is store.Indexes<Text, Event> {
  fn add_keys(edit self, _id: Text, event: Event) {
    if event.ended is none { @phase.add(running) }
  }
}

pub data RequestIndexes {
  event: store.Index<Text>,
  building: store.Index<Text>,
  open: store.Index<(Text, Text)>,  // by event and item
}

pub RequestIndexes is store.Indexes<Text, Request> {
  fn add_keys(edit self, _id: Text, request: Request) {
    @event.add(request.event_id)
    @building.add(request.building_id)

    // The store refuses a second row with this key, so no item counts twice.
    if request.is_open() { @open.add_unique((request.event_id, request.item_id)) }
  }
}

// A timer is a row that holds when it goes off, and is removed then. Each kind has indexes of its
// own, so that `stet check` can tell that both are run.
pub type DueTimers = store.Table<Text, Moment, store.InMemory, DueTimerIndexes>
pub type ReminderTimers = store.Table<Text, Moment, store.InMemory, ReminderTimerIndexes>

pub data DueTimerIndexes { due: store.Due }

pub DueTimerIndexes is store.Indexes<Text, Moment> {
  fn add_keys(edit self, _request_id: Text, due: Moment) { @due.add(due) }
}

pub data ReminderTimerIndexes { due: store.Due }

pub ReminderTimerIndexes is store.Indexes<Text, Moment> {
  fn add_keys(edit self, _event_id: Text, due: Moment) { @due.add(due) }
}

pub type Notes = store.Table<Text, Private<Note>>

pub type State {
  pub time_zone: Text = "",  // It's "" until an operator chooses one.

  // By user id. Show these to others, and not email addresses.
  pub names: store.Table<Text, Name> = store.Table(),
  pub buildings: store.Table<Text, Building, store.InMemory, BuildingIndexes> = store.Table(),
  pub items: store.Table<Text, Item, store.InMemory, ItemIndexes> = store.Table(),
  pub events: store.Table<Text, Event, store.InMemory, EventIndexes> = store.Table(),
  pub requests: store.Table<Text, Request, store.InMemory, RequestIndexes> = store.Table(),

  // When each cut falls due, by request id. It's apart from the request, so that falling due
  // doesn't touch the record.
  pub due_timers: DueTimers = store.Table(),

  // When stewards are to be reminded of what they left off, by event id.
  pub reminder_timers: ReminderTimers = store.Table(),

  // These can say where a building's switchgear is and what it can't do without, so each is
  // private to its building. Instructions are by item id, and reasons for declining by request id.
  pub instructions: Notes = store.Table(),
  pub reasons: Notes = store.Table(),
}

// The timers stay under the names that they were first saved with, so that older data opens.
pub State is store.Tables {
  due_timers as "reminders"
  reminder_timers as "end_reminders"
}

pub fn State.is_steward(self, user_id: Str, building_id: Str) -> Bool {
  // The rules and the code both call this, so only this claim would notice a mistake in it.
  claim result
    == (@buildings.get(building_id) is some(own) and any id in own.steward_ids { id == user_id })

  building = @buildings.get(building_id) else return false
  building.steward_ids.has(user_id)
}

// `State.invariants` proves that this is true of whatever is saved.
pub spec fn State.has_each_requests_building(self) -> Bool {
  every id: Text {
    if @requests.row(id) is some(request) { @buildings.has(request.building_id) }
  }
}

pub fn State.has_items_or_history(self, building_id: Str) -> Bool {
  claim result == any id: Text {
    @items.row(id)?.building_id == building_id or @requests.row(id)?.building_id == building_id
  }

  @items.count_by(it => it.building, building_id) > 0
    or @requests.count_by(it => it.building, building_id) > 0
}

pub fn State.is_running(self, event_id: Str) -> Bool {
  claim result == (@events.has(event_id) and @events.get(event_id)?.ended is none)

  @events.get(event_id) is some(event) and event.ended is none
}

pub fn State.running_count(self) -> Int { @events.count_by(it => it.phase, running) }

// There's one at most, but a proof about a single State doesn't know that.
pub fn State.running_ids(self) -> List<Text> {
  claim every id: Text { result.has(id) == @is_running(id) }

  @events.all_with_key(it => it.phase, running).keys()
}

pub fn State.running_event(self) -> (Text, Event)? {
  claim (result is none) == every id: Text { not @is_running(id) }
  claim if result is some((id, event)) { @events.row(id) == event and event.ended is none }

  @events.all_with_key(it => it.phase, running).to_list().first()
}

pub fn State.has_open_request(self, event_id: Str, item_id: Str) -> Bool {
  claim result == @is_asked_or_off(event_id, item_id)

  @requests.count_by(it => it.open, (event_id, item_id)) > 0
}

pub spec fn State.is_asked_or_off(self, event_id: Str, item_id: Str) -> Bool {
  any id: Text {
    @requests.row(id) is some(request)
      and request.event_id == event_id
      and request.item_id == item_id
      and request.status is :asked | :confirmed(_)
  }
}

pub spec fn State.has_steward_for(self, item_id: Str) -> Bool {
  @items.row(item_id) is some(item)
    and @buildings.row(item.building_id) is some(building)
    and building.steward_ids.size > 0
}

pub spec fn State.is_free(self, event_id: Str, item_id: Str, now: Moment) -> Bool {
  @items.row(item_id) is some(item)
    and (item.essential_until else now) <= now
    and not @is_asked_or_off(event_id, item_id)
}

pub spec fn State.can_ask_for(self, event_id: Str, item_id: Str, now: Moment) -> Bool {
  @has_steward_for(item_id) and @is_free(event_id, item_id, now)
}

pub fn State.is_in_use(self, item_id: Str) -> Bool {
  claim result == any id: Text { @is_running(id) and @is_asked_or_off(id, item_id) }

  @running_ids().any(id => @has_open_request(id, item_id))
}

// Whether the item is off in the running event, and so counts toward its target.
pub fn State.is_counted(self, item_id: Str) -> Bool {
  claim result == any id: Text {
    @requests.row(id) is some(request)
      and request.item_id == item_id
      and request.status is :confirmed(_)
      and @is_running(request.event_id)
  }

  @running_ids().any(event_id => {
    @requests.find(it => it.open, (event_id, item_id)) is some((_, open))
      and open.status is :confirmed(_)
  })
}

// How much is off in the event, and hasn't been released.
pub fn State.unreleased_power(self, event_id: Str) -> Kilowatts {
  // The rules and the code both call this, so only this claim would notice a mistake in it.
  claim result == @unreleased_in(event_id)

  @event_rows(event_id).filter(row => row.1.is_unreleased_cut()).sum(row => row.1.power)
}

pub spec fn State.unreleased_in(self, event_id: Str) -> Kilowatts {
  @requests_in(event_id)
    .sum(it => if it.status is :confirmed(_) and it.released is none { it.power } else { 0 })
}

// How much is off in the event, and isn't leaving.
pub fn State.staying_power(self, event_id: Str, now: Moment) -> Kilowatts {
  // The rules and the code both call this, so only this claim would notice a mistake in it.
  claim result == @staying_in(event_id, now)

  @event_rows(event_id)
    .filter(row => row.1.status is :confirmed(_) and not row.1.is_leaving(now))
    .sum(row => row.1.power)
}

pub spec fn State.staying_in(self, event_id: Str, now: Moment) -> Kilowatts {
  @requests_in(event_id)
    .sum(it => if it.status is :confirmed(_) and not it.is_leaving(now) { it.power } else { 0 })
}

// The id of the item's open request in the running event.
pub fn State.open_request_for(self, item_id: Str) -> Text? {
  (event_id, _) = try @running_event()
  (id, _) = try @requests.find(it => it.open, (event_id, item_id))
  id
}

pub const database = saved_state.Database<State>.new()

// Users sign in with an email address that they've shown is theirs. Their session is in a cookie.
pub const store_options: saved_state.Options = saved_state.Options {
  members: members.Options {
    token_transport: :cookie,
    names: :confirmed_emails,
    // So that an admin who leaves can be removed by another.
    top_role: Role.admin.rank(),
  },
}
