// The routes for everyone who signs in.
import json { Json }
import sql { Row }
import server/db
import server/http { SignedIn }
import server/row
import server/verbs { Verbs }
import ./access { Role }

pub fn add_routes(edit router: http.Router<Text>) { router.read("GET /me", show_me) }

data Me is Json, Row { id: Int, name: Text, role: Role }

fn show_me(user: SignedIn<Text>) -> Me {
  row.required(db.one<Me>("select id, name, role from {access.own_account(user)}"))
}
