// The catalog of items, which designers add to.
import error
import format
import json { Json }
import server/http { Request, Response, SignedIn }
import server/verbs { Verbs }
import ./access { Designer }
import ./items { Id, Item }
import ./paging { Paging }
import ./replies { about }
import ./state { database }

pub fn add_routes(edit router: http.Router<Text>) {
  router.read("GET /items", list)

  // allow(mass-assignment): a designer chooses every field of an item.
  router.write("POST /items", add)
}

// `retired_by` is a migration's id.
data Listed is Json { id: Text, item: format.Flat<Item>, retired_by: Text? }
data Items is Json { items: List<Listed>, next: Text? }

fn list(_: SignedIn<Text>, request: Request, paging: Paging) -> Items {
  database.read(request, state => {
    page = state.items.all().page(paging.from, paging.limit, (id, item) => {
      some(Listed { id, item: format.Flat(item), retired_by: state.retired.get(id) })
    })

    Items { items: page.items, next: page.next }
  })
}

// A commit loads the whole catalog, and other writers wait while it does.
const max_items = 50_000

data NewItems is Json { items: Map<Id, Item> }
data Added is Json { added: Int }

// An item that's already there is skipped, so a designer can upload the whole catalog each time.
fn add(designer: Designer, request: Request, new: NewItems) -> Response {
  database.write(request, designer.caller, (state, _) => {
    size_before = state.items.size()
    for id, item in new.items {
      match state.items.get(id) {
        none => state.items.insert(id, item)
        some(existing) => if existing != item {
          fail about(error.conflict("an item can't be changed", code: "item_exists"), id)
        }
      }
    }

    if state.items.size() > max_items {
      fail error.conflict("the catalog has room for {max_items} items", code: "catalog_full")
    }

    http.json_of(200, Added { added: state.items.size() - size_before })
  })
}
