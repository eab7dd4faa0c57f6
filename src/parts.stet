// The catalog of parts. Plans and repair lines may only name parts that are in it, so a misspelled
// part is refused, and isn't billed to the customer as one that nothing covers.
import json { Json }
import sql { Row }
import server/db { Page, Tx }
import server/http { SignedIn, Staff }
import server/verbs { Verbs }
import ./access
import ./fields { Name, Paging, PartCode }

pub fn add_routes(edit router: http.Router<Text>) {
  router.read("GET /parts", list_parts)
  router.change("PUT /parts/:code", put_part)
}

data Part is Json, Row { code: PartCode, name: Name }
data PartName is Json { name: Name }

fn list_parts(_: SignedIn<Text>, paging: Paging) -> Page<Part> {
  db.page<Part>(access.parts(), "code", paging.page())
}

// Adds a part, or renames it.
fn put_part(admin: Staff<Text>, edit tx: Tx, code: PartCode, part: PartName) {
  tx.execute("""
    insert into {access.parts_for_admin(admin)} (code, name) values ({code}, {part.name})
    on conflict (code) do update set name = excluded.name
    """)
}
