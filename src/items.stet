// Saves and reads a move's list of furniture.
import error
import format { Flat }
import json { AsText, Json }
import sql { Row }
import server/db { Page, Tx }
import server/http { Created }
import server/owned
import server/row
import server/verbs { Verbs }
import ./access { Bearer, Employee, Surveyor }
import ./added { Added }
import ./furniture { Part, Savings }
import ./geometry { Dimensions, Direction }
import ./homes
import ./listing { Listing, Spot }
import ./moves
import ./names { Name }
import ./tags

const max_items = 500

pub fn add_routes(edit router: http.Router<Bearer>) {
  router.change("POST /moves/:move_id/items", add_item)
  router.query("GET /moves/:move_id/items", list_items)
  router.query("GET /moves/:move_id/items/:item_id", show_item)
  router.change("PUT /moves/:move_id/items/:item_id", replace_item)
  router.change("DELETE /moves/:move_id/items/:item_id", delete_item)
}

pub data Item { id: Int, listing: Listing }

type SavedParts = distinct List<Part>
SavedParts is Json { is_saved = true }

data Columns is Row {
  name: Name,
  size: Dimensions,
  squash: Savings,
  keep_upright: Bool,
  parts: AsText<SavedParts>,
  from_room: Name,
  from_width_runs: Direction,
  to_room: Name?,
  to_width_runs: Direction?,
}

data ItemRow is Row { id: Int, columns: Columns }

fn Columns.of(new: Listing) -> Columns {
  proved require listing.has_possible_savings(new)

  Columns {
    name: new.name,
    size: new.size,
    squash: new.squash,
    keep_upright: new.keep_upright,
    parts: AsText(SavedParts(new.parts)),
    from_room: new.from.room,
    from_width_runs: new.from.width_runs,
    to_room: new.to?.room,
    to_width_runs: new.to?.width_runs,
  }
}

fn Columns.destination(self) -> Spot? {
  Spot { room: try @to_room, width_runs: try @to_width_runs }
}

fn ItemRow.item(self) -> Item {
  Item {
    id: @id,
    listing: Listing {
      name: @columns.name,
      size: @columns.size,
      squash: @columns.squash,
      keep_upright: @columns.keep_upright,
      parts: @columns.parts.value.value,
      from: Spot { room: @columns.from_room, width_runs: @columns.from_width_runs },
      to: @columns.destination(),
    },
  }
}

// Fails with 404 unless the item is in that move.
pub fn find(edit tx: Tx, employee: Employee, move_id: Int, item_id: Int) -> Item {
  error.found(tx.find<ItemRow>(access.items(employee, move_id), item_id)).item()
}

pub fn find_all(edit tx: Tx, employee: Employee, move_id: Int) -> List<Item> {
  tx.all<ItemRow>("select * from {access.items(employee, move_id)} order by id")
    .map(saved => saved.item())
}

data ItemView is Json { id: Int, listing: Flat<Listing> }

fn Item.view(self) -> ItemView { ItemView { id: @id, listing: Flat(@listing) } }

fn show_item(employee: Employee, edit tx: Tx, move_id: Int, item_id: Int) -> http.Response {
  tags.reply(find(edit tx, employee, move_id, item_id).view())
}

fn list_items(
  employee: Employee,
  edit tx: Tx,
  move_id: Int,
  paging: owned.Wanted<100>,
) -> Page<ItemView> {
  _ = moves.find(edit tx, employee, move_id)
  page = tx.page<ItemRow>(access.items(employee, move_id), "id", paging.page())
  Page { items: page.items.map(saved => saved.item().view()), next: page.next }
}

type Write = add | replace

// Every write of an item gets its columns from here, so this is the order of its errors.
fn checked_columns(
  edit tx: Tx,
  employee: Employee,
  move_id: Int,
  new: Listing,
  write: Write,
) -> Columns {
  new.check_parts_and_squash()
  check_rooms(edit tx, employee, move_id, new)
  if write is :add { check_not_full(edit tx, employee, move_id) }
  check_no_nul(new)
  new.check_savings()
  Columns.of(new)
}

fn check_rooms(edit tx: Tx, employee: Employee, move_id: Int, new: Listing) {
  if not homes.has_room(edit tx, employee, move_id, :old, new.from.room) {
    fail error.with_field(error.bad_request("isn't in the old home's survey"), "from.room")
  }

  if new.to is some(spot) and not homes.has_room(edit tx, employee, move_id, :new, spot.room) {
    fail error.with_field(error.bad_request("isn't in the new home's survey"), "to.room")
  }
}

fn check_not_full(edit tx: Tx, employee: Employee, move_id: Int) {
  count = row.required(tx.one<Int>("select count(*) from {access.items(employee, move_id)}"))
  if count >= max_items {
    fail error.conflict("a move can have at most {max_items} items", code: "too_many_items")
  }
}

// Postgres would refuse a NUL in the same words, but only at the write, after every other check.
fn check_no_nul(new: Listing) {
  if new.name.contains("\x00") or new.parts.any(part => part.name.contains("\x00")) {
    fail error.bad_request("a value is invalid")
  }
}

fn add_item(surveyor: Surveyor, edit tx: Tx, move_id: Int, new: Listing) -> Created<Added> {
  _ = moves.find(edit tx, surveyor.caller, move_id)
  columns = checked_columns(edit tx, surveyor.caller, move_id, new, :add)
  Created(insert(edit tx, surveyor, move_id, columns))
}

// `tx.insert` could take the record as it is, but the id would then cost a second statement.
fn insert(edit tx: Tx, surveyor: Surveyor, move_id: Int, new: Columns) -> Added {
  row.required(tx.execute_one<Added>("""
    insert into {access.editable_items(surveyor, move_id)} set
      move_id = {move_id}, name = {new.name},
      width = {new.size.width}, depth = {new.size.depth}, height = {new.size.height},
      squash_width = {new.squash.width}, squash_depth = {new.squash.depth},
      squash_height = {new.squash.height},
      keep_upright = {new.keep_upright}, parts = {new.parts},
      from_room = {new.from_room}, from_width_runs = {new.from_width_runs},
      to_room = {new.to_room}, to_width_runs = {new.to_width_runs}
    returning id
    """))
}

fn replace_item(
  surveyor: Surveyor,
  edit tx: Tx,
  request: http.Request,
  move_id: Int,
  item_id: Int,
  new: Listing,
) {
  items = access.editable_items(surveyor, move_id)
  saved = error.found(tx.find<ItemRow>(items, item_id))
  tags.check_unchanged<ItemView>(request, () => saved.item().view())
  columns = checked_columns(edit tx, surveyor.caller, move_id, new, :replace)
  tx.save(items, saved, ItemRow { id: item_id, columns })
}

fn delete_item(surveyor: Surveyor, edit tx: Tx, request: http.Request, move_id: Int, item_id: Int) {
  tags.check_unchanged<ItemView>(
    request,
    () => find(edit tx, surveyor.caller, move_id, item_id).view(),
  )
  tx.must_change("delete from {access.editable_items(surveyor, move_id)} where id = {item_id}")
}
