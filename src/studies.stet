// The routes that set up a study and show it.
import error
import json { Json }
import server/http { Created, Request, Response, SignedIn }
import server/private_rows { Private }
import server/verbs { Verbs }
import ./state { Currency, database, Name, Study }

const max_studies_per_operator = 100

pub fn add_routes(edit router: http.Router<Text>) { router.write("POST /studies", create) }

data NewStudy is Json { name: Name, currency: Currency }
data StudyView is Json { id: Text, name: Text, currency: Text }

fn create(caller: SignedIn<Text>, request: Request, new: NewStudy) -> Response {
  database.write(request, caller, (state, tx) => {
    if state.studies.count_by(it => it.operator, tx.user_id) >= max_studies_per_operator {
      fail error.conflict("you have too many studies", code: "too_many_studies")
    }

    id = tx.new_id()
    state.studies.insert(id, Private(tx.user_id, Study { name: new.name, currency: new.currency }))
    Created(StudyView { id, name: new.name, currency: new.currency }).respond()
  })
}
