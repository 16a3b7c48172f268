// The things that each building can switch off.
import calls { Edit, Seen }
import server/backend { Now, Tx, User }
import server/private_rows { Private }
import ../share/units { Hours, Power }
import ./access { Viewer }
import ./state { Item, Name, Note, State }

pub data ItemDetails { name: Name, power: Power, instructions: Note, limit: Hours? = none }
pub data ListedItem { key id: Text, details: ItemDetails, is_essential: Bool }

fn details_of(db: State, viewer: Viewer, id: Str, item: Item) -> ItemDetails {
  instructions = access.note(db, viewer, db.instructions.get(id))
  ItemDetails { name: item.name, power: item.power, instructions, limit: item.limit }
}

export query list(user: User, db: State, now: Now, building_id: Text) -> List<ListedItem> {
  viewer = access.viewer(db, user)
  access.items(db, viewer, building_id).map(((id, item)) => ListedItem {
    id,
    details: details_of(db, viewer, id, item),
    is_essential: item.is_essential(now),
  })
}

export mutation add(
  user: User,
  edit db: State,
  edit tx: Tx,
  building_id: Text,
  details: ItemDetails,
) -> Text {
  access.check_steward(db, user, building_id)
  id = tx.new_id()
  db.items.insert(id, Item {
    building_id,
    name: details.name,
    power: details.power,
    limit: details.limit,
  })

  db.instructions.insert(id, Private(building_id, details.instructions))
  id
}

export mutation change(
  user: User,
  edit db: State,
  id: Text,
  details: Edit<ItemDetails>,
) -> ItemDetails {
  // Otherwise an edit could put an essential item back in the proposals.
  claim every other: Text {
    db.items.row(other)?.essential_until == (old db).items.row(other)?.essential_until
  }

  item = access.own_item(db, user, id)
  edited = details.over(details_of(db, access.viewer(db, user), id, item))
  if edited.power != item.power { check_not_in_use(db, id, item) }
  db.items.put(id, Item { ..item, name: edited.name, power: edited.power, limit: edited.limit })
  db.instructions.put(id, Private(item.building_id, edited.instructions))
  edited
}

export mutation remove(user: User, edit db: State, id: Text, seen: Seen<ItemDetails>) {
  item = access.own_item(db, user, id)
  seen.check_unchanged(details_of(db, access.viewer(db, user), id, item))
  check_not_in_use(db, id, item)
  if db.has_cut_left_off(item.building_id, id) {
    fail calls.invalid("{item.name} is still off from an earlier event. Restore it first.")
  }

  db.items.remove(id)
  db.instructions.remove(id)
}

// The operator is counting on the kilowatts that were asked for.
fn check_not_in_use(db: State, id: Str, item: Item) {
  if db.is_in_use(id) {
    fail calls.invalid("{item.name} is part of the running event. Decline or restore it first.")
  }
}
