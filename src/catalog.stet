// The products that sellers compete on. Moderators add them, so that a seller can't escape a
// history by listing the same thing as a new product.
import json { Json }
import server/http { Anyone, Created, Reply, Request, Response, Staff }
import server/verbs { Verbs }
import ./state { database, Name, Product }
import ./views { PageSize }

pub fn add_routes(edit router: http.Router<Text>) {
  router.write("POST /products", create)
  router.read("GET /products", list)
}

data NewProduct is Json { name: Name, unit: Name }
data ProductView is Json { id: Text, name: Text, unit: Text }
data ProductPage { products: List<ProductView>, next: Text? }
ProductPage is Json { writes_null = true }

data PageQuery is http.Query { cursor: Text = "", limit: PageSize = 50 }

fn create(caller: Staff<Text>, request: Request, new: NewProduct) -> Response {
  database.write(request, caller, (state, tx) => {
    id = tx.new_id()
    state.products.insert(id, Product { name: new.name, unit: new.unit })
    Created(ProductView { id, name: new.name, unit: new.unit }).respond()
  })
}

fn list(_: Anyone, request: Request, query: PageQuery) -> ProductPage {
  database.read(request, state => {
    page = state.products.all().page(query.cursor, query.limit, (id, product) => {
      ProductView { id, name: product.name, unit: product.unit }
    })

    ProductPage { products: page.items, next: page.next }
  })
}
