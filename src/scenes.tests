// The campus that the scenes are played on.
import calls { Edit, Seen }
import test_tabs { BrowserTab, css }
import server/scenarios { TestClient, wait }
import ../share/units { Hours, KilowattHours, Kilowatts, Power }
import ./account { signed_in }
import ./answering
import ./asking
import ./buildings { BuildingDetails }
import ./events { EventDetails }
import ./items { ItemDetails, ListedItem }
import ./people { invited }
import ./plan { Offer, Plan }
import ./releasing { Releases }
import ./roll_call { RollCall }
import ./shown_request { ShownRequest }
import ./still_off { LeftCut }

pub data Steward { client: TestClient, id: Text, building_id: Text }

// Invites someone, and adds a building with them as its steward.
pub fn steward_of(building: Str, name: Str) -> Steward {
  (client, id) = invited(name)
  details = BuildingDetails { name: building, steward_ids: [id] }
  Steward { client, id, building_id: signed_in("admin").send(Server.buildings.add(details)) }
}

// Adds an item to their building, and returns its id.
pub fn Steward.lists(self, name: Str, power: Power, instructions: Str = "") -> Text {
  @client.send(Server.items.add(@building_id, ItemDetails { name, power, instructions }))
}

pub fn Steward.items(self) -> List<ListedItem> { @client.send(Server.items.list(@building_id)) }

fn Steward.details_of(self, item_id: Str) -> ItemDetails {
  @items().first_where(it => it.id == item_id)?.details else panic("that item isn't listed")
}

pub fn Steward.removes(self, item_id: Str) {
  @client.send(Server.items.remove(item_id, Seen.of(@details_of(item_id))))
}

pub fn Steward.edits(self, item_id: Str, edited: fn(ItemDetails) -> ItemDetails) {
  saved = @details_of(item_id)
  _ = @client.send(Server.items.change(item_id, Edit.of(saved, edited(saved))))
}

pub fn Steward.limits(self, item_id: Str, limit: Hours?) {
  @edits(item_id, saved => ItemDetails { ..saved, limit })
}

pub fn Steward.resizes(self, item_id: Str, power: Power) {
  @edits(item_id, saved => ItemDetails { ..saved, power })
}

pub fn Steward.sets_essential(self, item_id: Str, is_essential: Bool) {
  @client.send(Server.answering.set_essential(item_id, is_essential))
}

pub fn Steward.credit(self) -> KilowattHours {
  listed = @client.send(Server.buildings.list())
  listed.first_where(it => it.id == @building_id)?.credit else panic("their building is gone")
}

// Two stewards, and the ids of their items.
pub data Cast { ann: Steward, bo: Steward, chiller: Text, lights: Text, pump: Text }

pub fn library_and_gym() -> Cast {
  (ann, bo) = (steward_of("Library", "ann"), steward_of("Gym", "bo"))
  (chiller, lights, pump) = (ann.lists("Chiller", 40), ann.lists("Lights", 5), bo.lists("Pump", 10))
  Cast { ann, bo, chiller, lights, pump }
}

pub data Outage { operator: TestClient, id: Text }

pub fn declared(target: Power) -> Outage {
  operator = signed_in("admin")
  id = operator.send(Server.events.declare(EventDetails { reason: "Storm", target }))
  Outage { operator, id }
}

pub fn Outage.end(self) { @operator.send(Server.events.end(@id)) }

pub fn Outage.roll(self) -> RollCall {
  :on_generators(roll) = @operator.send(Server.roll_call.current()) else panic("it has ended")
  roll
}

pub fn Outage.savings(self) -> Kilowatts { @roll().tally.confirmed }

pub fn Outage.set_target(self, target: Power) {
  saved = @roll().event.details
  _ = @operator.send(Server.events.change(@id, Edit.of(saved, EventDetails { ..saved, target })))
}

pub fn Outage.plan(self) -> Plan {
  @operator.send(Server.plan.next()) else panic("it has ended")
}

// The names of the items that the plan would ask for.
pub fn Outage.proposed_requests(self) -> List<Text> {
  @plan().proposed.flat_map(turn => turn.items.map(item => item.name))
}

pub fn Outage.releases(self) -> Releases {
  @operator.send(Server.releasing.next()) else panic("it has ended")
}

pub fn Outage.proposed_releases(self) -> List<Text> { @releases().proposed.map(cut => cut.item) }

// These items as they're listed now, whether or not the plan offers them.
pub fn Outage.offers(self, item_ids: [Text]) -> List<Offer> {
  listed = @operator.send(Server.buildings.list())
    .flat_map(building => @operator.send(Server.items.list(building.id)))
  item_ids.map(id => {
    item = listed.first_where(it => it.id == id) else panic("that item isn't listed")
    Offer { id, name: item.details.name, power: item.details.power, limit: item.details.limit }
  })
}

pub fn Outage.ask(self, item_ids: List<Text>) {
  @operator.send(Server.asking.ask(@id, @offers(item_ids)))
}

pub fn Steward.duties(self) -> List<ShownRequest> { @client.send(Server.answering.mine()) }

// The id of the request that their screen shows for this item.
pub fn Steward.request_for(self, item: Str) -> Text {
  @duties().first_where(duty => duty.item == item)?.id
    else panic("they haven't been asked for that")
}

pub fn Outage.withdraw(self, steward: Steward, item: Str) {
  @operator.send(Server.asking.withdraw(steward.request_for(item)))
}

pub fn Outage.release(self, request_ids: List<Text>) {
  @operator.send(Server.releasing.release(@id, request_ids))
}

pub fn Steward.confirms(self, item: Str) {
  @client.send(Server.answering.confirm(@request_for(item)))
}

pub fn Steward.restores(self, item: Str) {
  @client.send(Server.answering.restore(@request_for(item)))
}

pub fn Steward.declines(self, item: Str, reason: Str) {
  @client.send(Server.answering.decline(@request_for(item), reason))
}

// The ids of the requests by which the chiller, the lights and the pump are off.
pub data Cuts { chiller: Text, lights: Text, pump: Text }

// Declares an event, in which all three of those are confirmed at once.
pub fn Cast.all_off(self, target: Power) -> (Outage, Cuts) {
  event = declared(target)
  event.ask([@chiller, @lights, @pump])
  @ann.confirms("Chiller")
  @ann.confirms("Lights")
  @bo.confirms("Pump")
  (chiller, lights) = (@ann.request_for("Chiller"), @ann.request_for("Lights"))
  (event, Cuts { chiller, lights, pump: @bo.request_for("Pump") })
}

// Plays an event's first hour. The pump is confirmed at once, the lights after 12 minutes and the
// chiller after 30.
pub fn Cast.an_hour_in(self) -> Outage {
  event = declared(55)
  event.ask([@chiller, @lights, @pump])
  @bo.confirms("Pump")
  wait(12m)
  @ann.confirms("Lights")
  wait(18m)
  @ann.confirms("Chiller")
  wait(30m)
  event
}

// Plays that hour and ends the event, which leaves all three off.
pub fn Cast.left_off(self) -> Outage {
  event = @an_hour_in()
  event.end()
  event
}

// The event has just ended at 1:00, with all three left off. The chiller is due at 4:30.
pub fn chiller_left_off() -> Cast {
  cast = library_and_gym()
  cast.ann.limits(cast.chiller, 4)
  _ = cast.left_off()
  cast
}

// What may happen to the chiller in the event after the one that left it off.
pub type InNextEvent = nothing | restored | asked | confirmed | declined | withdrawn

pub fn Cast.goes_through(self, meanwhile: InNextEvent, second: Outage) {
  if meanwhile is not :nothing | :restored { second.ask([@chiller]) }
  match meanwhile {
    :nothing | :asked => {}
    :restored => @ann.restores("Chiller")
    :confirmed => @ann.confirms("Chiller")
    :declined => @ann.declines("Chiller", "")
    :withdrawn => second.withdraw(@ann, "Chiller")
  }
}

pub fn still_off_list() -> List<LeftCut> { signed_in("admin").send(Server.still_off.list()) }

pub fn still_off_total() -> Kilowatts { still_off_list().sum(cut => cut.power) }

// Makes these people the only stewards of a building.
pub fn hand_over(building_id: Str, steward_ids: List<Text>) {
  operator = signed_in("admin")
  saved = operator.send(Server.buildings.one(building_id)).details
  handover = Edit.of(saved, BuildingDetails { ..saved, steward_ids })
  _ = operator.send(Server.buildings.change(building_id, handover))
}

// The large figures at the top of a screen. A roll call's are the savings, the unanswered requests,
// the shortfall, what's leaving, and the energy saved.
pub fn figures(tab: BrowserTab) -> List<Text> { tab.texts(css(".stats dt + dd")) }
