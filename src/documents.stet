// The routes for documents. A document is empty until its first import is committed.
import error
import json { Json }
import server/http { Created, Reply, Request, Response, SignedIn }
import server/verbs { Verbs }
import ./state { Code, database, Document, Title }

pub fn add_routes(edit router: http.Router<Text>) {
  router.read("GET /documents", list)
  router.write("POST /documents", create)
}

data NewDocument is Json { code: Code, title: Title }
data DocumentView is Json { code: Text, title: Text, current_import: Text? }

fn view(code: Str, document: Document) -> DocumentView {
  DocumentView { code, title: document.title, current_import: document.import_id }
}

data Documents is Json { baseline: Int, documents: List<DocumentView> }

fn list(_: SignedIn<Text>, request: Request) -> Documents {
  database.read(request, state => {
    documents = state.documents.all().map(row => view(row.key(), row.value()))
    Documents { baseline: state.baseline, documents }
  })
}

fn create(caller: SignedIn<Text>, request: Request, new: NewDocument) -> Response {
  database.write(request, caller, (state, _) => {
    if state.documents.has(new.code) {
      fail error.conflict("Another document has that code.", code: "code_taken")
    }

    document = Document { title: new.title }
    state.documents.insert(new.code, document)
    Created(view(new.code, document)).respond()
  })
}
