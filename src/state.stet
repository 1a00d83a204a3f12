// The stored data, and the rules that every change to it follows. All of it is public to read.
import server/saved_state { Tx }
import server/store

pub const moderator_role = 1

pub type Name = Text where not it.is_blank() and it.char_count() <= 200

// An entry in the catalog. Quantities and pack sizes count its `unit`, such as "bottle".
pub data Product { name: Name, unit: Name }

pub type State { pub products: store.Table<Text, Product> = store.Table() }
pub State is store.Tables

pub const database = saved_state.Database<State>.new()

pub State is saved_state.Stored {
  keeps_members = true

  fn rules(before: State, after: State, edit tx: Tx) {
    // A new table won't compile until it's listed here.
    State { products } = after

    by_moderator = products.all_changes(before.products, (_, _, _) => tx.role >= moderator_role)
    tx.guard_rule("only a moderator changes the catalog", by_moderator)
  }
}
