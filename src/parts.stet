// The catalog of parts. Plans and repair lines may only name parts that are in it, so a misspelled
// part is refused, and isn't billed to the customer as one that nothing covers.
import error
import json { Json }
import sql { Row }
import server/db { Page, Tx }
import server/http
import server/verbs { Verbs }
import ./access { Admin, Credential, Employee }
import ./fields { Name, Paging, PartCode }

pub fn add_routes(edit router: http.Router<Credential>) {
  router.read("GET /parts", list_parts)
  router.change("PUT /parts/:code", put_part)
}

data Part is Json, Row { code: PartCode, name: Name }
data PartName is Json { name: Name }

fn list_parts(_: Employee, paging: Paging) -> Page<Part> {
  db.page<Part>(access.parts(), "code", paging.page())
}

// Adds a part, or renames it.
fn put_part(admin: Admin, edit tx: Tx, code: PartCode, part: PartName) {
  tx.execute("""
    insert into {access.parts_for_admin(admin)} (code, name) values ({code}, {part.name})
    on conflict (code) do update set name = excluded.name
    """)
}

pub type PartCodes = List<PartCode> where it.size <= 2000, "can have at most 2,000 parts"

// Refuses the request, naming `field`, unless all of the codes are in the catalog.
pub fn check_known(edit tx: Tx, field: Str, codes: [PartCode]) {
  known = Set.of(tx.all<Text>("select code from {access.parts()} where code = any({codes})"))
  if codes.find_where(code => not known.has(code)) is some(at) {
    refusal = error.bad_request("That part isn't in the catalog.", code: "unknown_part")
    fail error.with_field(refusal, if codes.size == 1 { field } else { "{field}[{at}]" })
  }
}
