// The stored data, and the rules that every change to it has to pass.
import server/saved_state { Tx }
import server/store

// A document's code, such as CRS. It begins the identifier of each of its requirements.
pub type Code = Text
  where 1 <= it.size <= 16 and it.bytes.all(b => b is 'A'..='Z' | '0'..='9'),
    "must be 1 to 16 capital letters or digits"

pub type Title = Text where 1 <= it.char_count() <= 200

pub data Document { title: Title }

pub type State { pub documents: store.Table<Text, Document> = store.Table() }
pub State is store.Tables

pub const database = saved_state.Database<State>.new()

const max_documents = 1_000

pub State is saved_state.Stored {
  keeps_members = true

  fn rules(before: State, after: State, edit tx: Tx) {
    // A new table won't compile until it's listed here.
    State { documents } = after

    documents_stay = documents.all_changes(before.documents, (_, _, new) => new is not none)
    tx.guard_rule("a document is never removed", documents_stay)

    tx.guard_rule(
      "the documents are within their quota",
      documents.size() <= max_documents,
      message: "There can be at most 1,000 documents.",
    )
  }
}
